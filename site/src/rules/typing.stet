// Where one step of undoing ends and the next begins, as the list is edited in its field.

// `kind` is the browser's name for the edit, or else for its key. The selections before and after
// it are offsets in the list's bytes.
pub data Keystroke { kind: Text = "", before: (Int, Int)? = none, after: (Int, Int)? = none }

// A burst is typing or deleting that goes on from one spot, within a line. Dragging is one too, and
// so is composing a letter, where each key replaces what the one before it put there.
pub fn Keystroke.continues(self, last: Keystroke) -> Bool {
  if @kind == "insertFromDrop" { return last.kind == "deleteByDrag" }
  if @kind == "insertCompositionText" { return last.kind == @kind }

  (start, end) = @before else return false
  @kind == last.kind and @kind != "insertFromPaste" and start == end and @before == last.after
}

test "the letter that a dead key makes goes with that key" {
  dead_key = Keystroke { kind: "insertCompositionText", before: (0, 8), after: (2, 2) }
  expect Keystroke { ..dead_key, before: (0, 2) }.continues(dead_key)
  expect not dead_key.continues(Keystroke {})
}

// Whether this replaced or deleted all of `earlier`, apart from any blank space at its ends. A list
// that's already blank isn't replaced, so deleting one and then pasting another is one change.
pub fn Keystroke.overwrites(self, earlier: Str) -> Bool {
  if earlier.is_blank() { return false }

  (start, end) = @before else return false
  start <= earlier.size - earlier.trim_start().size and end >= earlier.trim_end().size
}

fn pasted_over(start: Int, end: Int) -> Bool {
  Keystroke { before: (start, end) }.overwrites("\nA V -80\n")
}

expect pasted_over(0, 9) and pasted_over(1, 8) and not pasted_over(2, 9) and not pasted_over(0, 7)

// The caret goes after the last place where the lists differ. This is the text before it.
pub fn before_caret(earlier: Str, list: Str) -> Str {
  most = min(earlier.size, list.size)
  var same_start = 0, same_end = 0
  while same_start < most and earlier[same_start] == list[same_start] { same_start += 1 }
  while same_start + same_end < most
      and earlier[earlier.size - 1 - same_end] == list[list.size - 1 - same_end] {
    same_end += 1
  }

  list.first_bytes(list.size - same_end)
}

expect before_caret("A V -800\nT o -70", "A V -80\nT o -70") == "A V -80"
expect before_caret("A V\nT o -70", "A V -80\nT o -70") == "A V -80"
expect before_caret("T ö -70", "T Ķ -70") == "T "
expect before_caret("A V -80", "") == ""
