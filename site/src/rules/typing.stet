// Where one step of undoing ends and the next begins, as the list is edited in its field.

// `kind` is the browser's name for the edit. The selections are offsets in the list's bytes, and
// there's no `before` for an edit that the field makes itself, as it does for Enter and Tab.
pub data Keystroke { kind: Text = "", before: (Int, Int)? = none, after: (Int, Int)? = none }

// A burst is typing or deleting that goes on from one spot, within a line. Dragging is one too.
pub fn Keystroke.continues(self, last: Keystroke) -> Bool {
  if @kind == "insertFromDrop" { return last.kind == "deleteByDrag" }

  (start, end) = @before else return false
  @kind == last.kind and @kind != "insertFromPaste" and start == end and @before == last.after
}

// The caret goes after the last place where the lists differ. This is the text before it.
pub fn before_caret(earlier: Str, list: Str) -> Str {
  most = min(earlier.size, list.size)
  var same_start = 0, same_end = 0
  while same_start < most and earlier[same_start] == list[same_start] { same_start += 1 }
  while same_start + same_end < most
      and earlier[earlier.size - 1 - same_end] == list[list.size - 1 - same_end] {
    same_end += 1
  }

  list.first_bytes(list.size - same_end)
}

expect before_caret("A V -800\nT o -70", "A V -80\nT o -70") == "A V -80"
expect before_caret("A V\nT o -70", "A V -80\nT o -70") == "A V -80"
expect before_caret("T ö -70", "T Ķ -70") == "T "
expect before_caret("A V -80", "") == ""
