// The workshop's controls.
import icons { Icon }
import ./basket { Basket, Edits }
import ./blueprint { Flaw, max_name_length }
import ./draft { Draft }
import ./report { Findings, goals_in_words }
import ./saved_draft
import ./stroke { Tool }
import ./workshop
import ./years

pub view Tools() {
  <div class="tools" role="group" aria-label="Tools">
    for tool in Tool.all {
      <button
        class="ghost"
        aria-pressed={workshop.tool == tool}
        on.click={workshop.take_tool(tool)}
      >
        {tool.title}
      </button>
    }
  </div>
}

pub view ToolAdvice() {
  <div class="selection">
    <p>
      match workshop.tool {
        :erase => "Press or drag to erase mesh."
        :tie_points => "Press a square of mesh to add or remove a tie point."
        else => "Press or drag to draw mesh."
      }
      <small class="wide-only">"Or Tab to the grid, and use the arrow keys and Enter."</small>
    </p>
  </div>
}

pub view WorkshopSlate() {
  <aside class="slate">
    <hgroup><h2>"Workshop"</h2></hgroup>
    if years.survey is some(survey) {
      <Findings survey={survey}/>
    } else if workshop.tool == :cuttings {
      <Basket/>
    }
    <Keeping/>
    <Edits>
      <button
        class="ghost small"
        disabled={workshop.draft == Draft()}
        on.click={workshop.erase_all()}
      >
        <Icon name={icons.trash_2}/>"Erase all"
      </button>
    </Edits>
  </aside>
}

view Keeping() {
  <section class="keeping">
    <label>
      "Name"
      <input
        dir="auto"
        autocomplete="off"
        value={saved_draft.name}
        on.input={saved_draft.save_name(value)}
      />
    </label>
    <div class="readiness" aria-live="polite">
      if workshop.record is some(record) {
        <h2>"Its goals"</h2>
        <ol>
          for goal in goals_in_words(record) { <li>{goal}</li> }
        </ol>
      }
      if not workshop.flaws.is_empty() {
        <h2>"Before you can keep it"</h2>
        <ul>
          for remedy in workshop.flaws.map(flaw => remedy_for(flaw)) { <li>{remedy}</li> }
        </ul>
      }
    </div>
    <button class="primary" disabled={not workshop.flaws.is_empty()} on.click={workshop.keep()}>
      "Keep this frame"
    </button>
  </section>
}

pub fn remedy_for(flaw: Flaw) -> Text {
  match flaw {
    :no_name => "Give it a name."
    :long_name => "Shorten its name to {max_name_length} characters."
    :no_mesh => "Draw some mesh."
    :mesh_in_pieces => "Join the mesh into one piece, by the sides of its squares."
    :nothing_tied => "Tie some cuttings."
    :lone_cutting(parent) => "{parent.title} has only one cutting, and needs at least two."
    :not_grown => "Grow it for five years."
    :in_pieces(parent) => "{parent.title} is still in pieces, and has to grow into one colony."
  }
}
