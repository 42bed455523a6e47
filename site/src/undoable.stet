// Something that the player changes a step at a time: a level's planting, or the draft.
import extra/undo

pub type Direction = undo | redo

pub type Undoable<T> { pub readonly value: T, history: undo.History<T> }

// This has no steps to undo or redo.
pub fn Undoable.new<T>(take value: T) -> Undoable<T> {
  Undoable { value, history: undo.History<T>.new() }
}

// A change that leaves the value as it was isn't a step.
pub fn Undoable.change<T: Copy + Equal>(edit self, make_change: fn(edit T)) {
  @history.change(edit @value, make_change)
}

pub fn Undoable.can_retrace(self, direction: Direction) -> Bool {
  match direction {
    :undo => @history.can_undo()
    :redo => @history.can_redo()
  }
}

pub fn Undoable.retrace(edit self, direction: Direction) {
  match direction {
    :undo => @history.undo(edit @value)
    :redo => @history.redo(edit @value)
  }
}
