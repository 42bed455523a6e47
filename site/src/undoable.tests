test "steps are retraced both ways, and a change that changes nothing isn't one" {
  var count = Undoable(1)
  expect not count.can_retrace(:undo) and not count.can_retrace(:redo)
  for factor in [2, 1, 3] { count.change(it => it *= factor) }
  for _ in 0..2 { count.retrace(:undo) }
  expect count.value == 1 and not count.can_retrace(:undo) and count.can_retrace(:redo)
  count.retrace(:redo)
  expect count.value == 2 and count.can_retrace(:undo)
}
