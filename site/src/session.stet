// The project as it's kept in the browser, with undo.
import storage
import extra/undo { History }
import ./rules/example
import ./rules/project { Project }

// A run of keystrokes, or of the slider's moves, is undone as one step.
pub type Gesture = typing | sliding

const max_steps = 100

var history = History<Project>.new(max_steps: max_steps)
var last_gesture: Gesture? = none

// Ctrl+Z in the list takes back one burst of typing at a time, as far as any other kind of change.
var bursts = History<Project>.new(max_steps: max_steps)
var is_in_burst = false

live store =
  storage.slot("kerning", Project { list: example.list }, on.outside_change: forget_history())

pub live project = @store.value
pub live is_example = @project.list == example.list
pub live can_undo = @history.can_undo()
pub live can_redo = @history.can_redo()

pub fn change(make_change: fn(edit Project), gesture: Gesture? = none) {
  var changed = copy @project
  make_change(edit changed)
  if changed == @project { return }
  changed.note_decisions(@project)
  is_typing = gesture == some(:typing)
  if not is_typing { @bursts.clear() } else if not @is_in_burst { @bursts.record(@project) }
  @is_in_burst = is_typing
  keep(changed, gesture)
}

fn keep(changed: Project, gesture: Gesture?) {
  if gesture is none or gesture != @last_gesture { @history.record(@project) }
  @last_gesture = gesture
  @store.set(changed)
}

pub fn end_gesture() {
  @last_gesture = none
  end_burst()
}

pub fn end_burst() { @is_in_burst = false }

pub fn start_over(list: Str) { change((edit it) => it = Project { list }) }

pub fn undo() {
  var restored = copy @project
  if @history.undo(edit restored) { @store.set(restored) }
  @bursts.clear()
  end_gesture()
}

pub fn redo() {
  var restored = copy @project
  if @history.redo(edit restored) { @store.set(restored) }
  @bursts.clear()
  end_gesture()
}

pub fn undo_typing() {
  var restored = copy @project
  if @bursts.undo(edit restored) { keep(restored, :typing) }
  end_burst()
}

pub fn redo_typing() {
  var restored = copy @project
  if @bursts.redo(edit restored) { keep(restored, :typing) }
  end_burst()
}

// Undoing a step from before another tab's change would erase that change.
fn forget_history() {
  @history.clear()
  @bursts.clear()
  end_gesture()
}
