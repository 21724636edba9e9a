// The project as it's kept in the browser. rules/undoing.stet explains how its changes are undone.
import storage
import ./rules/example
import ./rules/project { Project }
import ./rules/undoing { Direction, Gesture, Stride, Undoing }

var history = Undoing()

live store =
  storage.slot("kerning", Project { list: example.list }, on.outside_change: forget_history())

pub live project = @store.value
pub live is_example = @project.list == example.list
pub live can_undo = @history.has_step(:undo)
pub live can_redo = @history.has_step(:redo)

pub fn change(make_change: fn(edit Project), gesture: Gesture? = none) {
  var changed = copy @project
  make_change(edit changed)
  if changed == @project { return }
  changed.note_decisions(@project)
  @history.record(@project, gesture)
  @store.set(changed)
}

pub fn start_over(list: Str) { change((edit it) => it = Project { list }) }

pub fn end(stride: Stride) { @history.end(stride) }

pub fn rewind(stride: Stride, direction: Direction) {
  if @history.rewind(@project, stride, direction) is some(restored) { @store.set(restored) }
}

// Undoing a step from before another tab's change would erase that change.
fn forget_history() { @history = Undoing() }
