// The workshop's controls.
import icons { Icon }
import ./basket { Basket, Edits }
import ./draft { Draft }
import ./progress
import ./report { Findings }
import ./stroke { Tool }
import ./workshop
import ./years

pub view Tools() {
  <div class="tools" role="group" aria-label="Tools">
    for tool in Tool.all {
      <button
        class="ghost"
        aria-pressed={workshop.tool == tool}
        on.click={workshop.take_tool(tool)}
      >
        {tool.title}
      </button>
    }
  </div>
}

pub view ToolAdvice() {
  <div class="selection">
    <p>
      match workshop.tool {
        :erase => "Press or drag to erase mesh."
        :tie_points => "Press a square of mesh to add or remove a tie point."
        else => "Press or drag to draw mesh."
      }
      <small class="wide-only">"Or Tab to the grid, and use the arrow keys and Enter."</small>
    </p>
  </div>
}

pub view WorkshopSlate() {
  <aside class="slate">
    <hgroup><h2>"Workshop"</h2></hgroup>
    <label>
      "Name"
      <input
        dir="auto"
        autocomplete="off"
        value={progress.draft_name}
        on.input={progress.save_draft_name(value)}
      />
    </label>
    if years.survey is some(survey) {
      <Findings survey={survey}/>
    } else if workshop.tool == :cuttings {
      <Basket/>
    }
    <Edits>
      <button
        class="ghost small"
        disabled={workshop.draft == Draft()}
        on.click={workshop.erase_all()}
      >
        <Icon name={icons.trash_2}/>"Erase all"
      </button>
    </Edits>
  </aside>
}
