// How undoing works. The project goes back and forth by one of two strides:
//
// - A *step* is what the Undo button takes back. Most changes are a step each. But the changes of a
//   *gesture* make one step together: a drag of the slider, or all that's typed without leaving the
//   list. Overwriting the whole list starts a new step, so that Undo gives back what it replaced.
// - A *burst* is what Ctrl+Z takes back in the list: a paste, a typed line or a slip. So a step of
//   typing is made of bursts. They only go back as far as the last change that wasn't typing.
//
// Undoing a burst counts as more typing, and is itself part of a step. Both strides restore the
// whole project, so a list comes back with the decisions that it had.
//
// `Undoing` keeps the earlier projects, and `Typist` tells from the field's events where a stride
// ends.
import extra/undo { History }
import ./project { Project }

pub type Stride = step | burst
pub type Direction = undo | redo
pub type Gesture = typing | sliding

const max_strides = 100

// What the next change may be a part of.
type Underway = nothing | sliding | typing_in_burst | typing_between_bursts

table is_part_of(gesture: Gesture?, underway: Underway) -> Bool {
  some(:sliding) | :sliding => true
  some(:typing)  | :typing_in_burst or :typing_between_bursts => true
  else                      => false
}

pub type Undoing { steps: History<Project>, bursts: History<Project>, underway: Underway }

pub fn Undoing.new() -> Undoing {
  Undoing {
    steps: History<Project>.new(max_steps: max_strides),
    bursts: History<Project>.new(max_steps: max_strides),
    underway: :nothing,
  }
}

pub fn Undoing.has_step(self, direction: Direction) -> Bool {
  if direction == :undo { @steps.can_undo() } else { @steps.can_redo() }
}

// Notes that the project has just been changed from `before`.
pub fn Undoing.record(edit self, before: Project, gesture: Gesture?) {
  if not is_part_of(gesture, @underway) { @steps.record(before) }
  match gesture {
    some(:typing) => {
      if @underway != :typing_in_burst { @bursts.record(before) }
      @underway = :typing_in_burst
    }
    some(:sliding) => @leave_typing(:sliding)
    none => @leave_typing(:nothing)
  }
}

// The next change starts a new stride. Ending a step ends its burst too.
pub fn Undoing.end(edit self, stride: Stride) {
  match stride {
    :step => @underway = :nothing
    :burst => if @underway == :typing_in_burst { @underway = :typing_between_bursts }
  }
}

// Returns the project that's one stride away from `present`, if there is one.
pub fn Undoing.rewind(
  edit self,
  present: Project,
  stride: Stride,
  direction: Direction,
) -> Project? {
  var restored = copy present
  edit history = if stride == :step { @steps } else { @bursts }
  has_moved = match direction {
    :undo => history.undo(edit restored)
    :redo => history.redo(edit restored)
  }

  match stride {
    :step => @leave_typing(:nothing)
    :burst if has_moved => {
      if not is_part_of(:typing, @underway) { @steps.record(present) }
      @underway = :typing_between_bursts
    }
    :burst => @end(:burst)
  }

  if has_moved { restored } else { none }
}

// Going back to a burst from before some other change would take that change back unseen.
fn Undoing.leave_typing(edit self, next: Underway) {
  @bursts.clear()
  @underway = next
}

// A browser tells of an edit twice: what it is while it's coming, and where it left the caret once
// it's made.
pub type Typist { coming: Keystroke, last: Keystroke }

pub fn Typist.new() -> Typist { Typist { coming: Keystroke {}, last: Keystroke {} } }

pub fn Typist.announce(edit self, kind: Str, selection: Selection?) {
  @coming = Keystroke { kind, before: selection }
}

// Each letter that's composed, as with a dead key, is a burst of its own.
pub fn Typist.start_composing(edit self) { @last = Keystroke {} }

// The announced edit was made to `earlier`. Returns the stride that ends before it, if one does.
pub fn Typist.complete(edit self, earlier: Str, selection: Selection?) -> Stride? {
  keystroke = Keystroke { ..@coming, after: selection }
  is_same_burst = keystroke.continues(@last)
  (@coming, @last) = (Keystroke {}, keystroke)
  if is_same_burst { return none }
  if keystroke.overwrites(earlier) { some(:step) } else { some(:burst) }
}

// Its start and end, as offsets in the list's bytes.
pub type Selection = (Int, Int)

// `kind` is the browser's name for the edit, or else for its key.
data Keystroke { kind: Text = "", before: Selection? = none, after: Selection? = none }

// A burst is typing or deleting that goes on from one spot, within a line. Dragging is one too, and
// so is composing a letter, where each key replaces what the one before it put there.
fn Keystroke.continues(self, last: Keystroke) -> Bool {
  if @kind == "insertFromDrop" { return last.kind == "deleteByDrag" }
  if @kind == "insertCompositionText" { return last.kind == @kind }

  (start, end) = @before else return false
  @kind == last.kind and @kind != "insertFromPaste" and start == end and @before == last.after
}

// Whether this replaced or deleted all of `earlier`, apart from any blank space at its ends. A list
// that's already blank isn't replaced, so deleting one and then pasting another is one change.
fn Keystroke.overwrites(self, earlier: Str) -> Bool {
  if earlier.is_blank() { return false }

  (start, end) = @before else return false
  start <= earlier.size - earlier.trim_start().size and end >= earlier.trim_end().size
}

// Once a burst is undone or redone, the caret goes after the last place where the lists differ.
// This is the text before it.
pub fn before_caret(earlier: Str, list: Str) -> Str {
  most = min(earlier.size, list.size)
  var same_start = 0, same_end = 0
  while same_start < most and earlier[same_start] == list[same_start] { same_start += 1 }
  while same_start + same_end < most
      and earlier[earlier.size - 1 - same_end] == list[list.size - 1 - same_end] {
    same_end += 1
  }

  list.first_bytes(list.size - same_end)
}
