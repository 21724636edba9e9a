// The page's buttons and keys are tested in ../undo.tests.

// Types a, b and c, where b goes on from a, and c starts a new burst.
fn after_typing() -> (Undoing, Project) {
  var undoing = Undoing()
  for before in ["", "a"] { undoing.record(Project { list: before }, :typing) }
  undoing.end(:burst)
  undoing.record(Project { list: "ab" }, :typing)
  (undoing, Project { list: "abc" })
}

test "a step of typing is made of bursts, and undoing a burst is part of that step" {
  (typed, project) = after_typing()
  var undoing = copy typed
  expect undoing.rewind(project, :burst, :undo)?.list == "ab"
  expect undoing.rewind(Project { list: "ab" }, :step, :undo)?.list == ""
  expect not undoing.has_step(:undo)
  expect undoing.rewind(Project {}, :step, :redo)?.list == "ab"
}

test "undoing a burst once its step has ended starts another step" {
  (typed, project) = after_typing()
  var undoing = copy typed
  undoing.end(:step)
  expect undoing.rewind(project, :burst, :undo)?.list == "ab"
  expect undoing.rewind(Project { list: "ab" }, :step, :undo) == project
}

test "no burst is undone past a change that wasn't typing" {
  (typed, project) = after_typing()
  var undoing = copy typed
  undoing.record(project, each(none, some(Gesture.sliding)))
  expect undoing.rewind(Project { ..project, tolerance: 5 }, :burst, :undo) is none
}

test "the letter that a dead key makes goes with that key" {
  dead_key = Keystroke { kind: "insertCompositionText", before: (0, 8), after: (2, 2) }
  expect Keystroke { ..dead_key, before: (0, 2) }.continues(dead_key)
  expect not dead_key.continues(Keystroke {})
}

fn pasted_over(start: Int, end: Int) -> Bool {
  Keystroke { before: (start, end) }.overwrites("\nA V -80\n")
}

expect pasted_over(0, 9) and pasted_over(1, 8) and not pasted_over(2, 9) and not pasted_over(0, 7)

expect before_caret("A V -800\nT o -70", "A V -80\nT o -70") == "A V -80"
expect before_caret("A V\nT o -70", "A V -80\nT o -70") == "A V -80"
expect before_caret("T ö -70", "T Ķ -70") == "T "
expect before_caret("A V -80", "") == ""
