// The first stage, where the list is pasted or opened.
import icons { Icon }
import uploads
import extra/code_view
import widgets/shortcuts
import widgets/toasts
import ../pipeline
import ../rules/example
import ../rules/undoing { Direction, Gesture, Typist, before_caret }
import ../session
import ../stage
import ./font_settings { FontSettings }

// Far more than any font's kerning, and a sign that it's some other kind of file.
const max_file_size = 20_000_000
const max_skipped_shown = 50

pub fn start_blank() {
  session.start_over("")
  stage.show(:list)
  Window.focus("list")
}

fn set_list(list: Str, gesture: Gesture? = none) {
  had_decisions = session.project.has_decisions()
  session.change((edit it) => it.set_list(list), gesture: gesture)
  if had_decisions and not session.project.has_decisions() {
    toasts.show(
      "This looks like another font's list, so it starts without your decisions. The Undo button brings them back, with the old list.",
      kind: :warning,
      duration: 15s,
    )
  }
}

pub fn text_in(file: File) -> Text? {
  if Files.size(file) > max_file_size { none } else { await Files.read_text(file) }
}

action open_file(file: File) {
  restart if running

  if await text_in(file) is some(list) {
    // Old Mac files end their lines in a carriage return alone.
    set_list(list.replace("\r\n", "\n").replace("\r", "\n"))
  } else {
    toasts.show("{Files.name(file)} isn't a list of pairs in UTF-8 text.", kind: :error)
  }
}

fn open_first(files: [File]) {
  if files.first() is some(file) { open_file(file) }
}

pub view ListStage() {
  <div class="with-aside">
    <uploads.DropZone class="stack" on.files={open_first(value)}>
      <div class="row">
        <h2>"Paste your pairs"</h2>
        <uploads.FileButton class="end" multiple={false} on.files={open_first(value)}>
          <Icon name={icons.folder_open}/>"Open a file"
        </uploads.FileButton>
        <button disabled={session.is_example} on.click={session.start_over(example.list)}>
          "Load the example"
        </button>
        <button disabled={session.project.list.is_empty()} on.click={start_blank()}>"Clear"</button>
      </div>
      <ListField/>
    </uploads.DropZone>
    <aside class="stack">
      <SkippedLines/>
      <Formats/>
      <section class="card stack">
        <h3>"Your font"</h3>
        <FontSettings/>
        <p class="muted">"These only affect how the pairs are drawn."</p>
      </section>
    </aside>
  </div>
}

// The browser's own undo is kept away from the list. It knows nothing of the decisions, and it
// mixes up lists once the page has replaced one.
table direction_of(keys_or_kind: Str) -> Direction? {
  "mod+z" or "historyUndo"                  => some(:undo)
  "mod+shift+z" or "mod+y" or "historyRedo" => some(:redo)
  else                                      => none
}

view ListField() {
  var typed = session.project.list
  var typist = Typist()
  live marks = pipeline.reading.skipped.map(it => code_view.Mark {
    line: it.line,
    start: 0,
    end: it.text.size,
  })

  // Undo, a file or another tab may replace the list.
  task follow_project {
    restart on session.project.list
    @typed = session.project.list
  }

  fn rewind(direction: Direction) {
    earlier = session.project.list
    session.rewind(:burst, direction)
    @typed = session.project.list
    if @typed != earlier { Window.place_caret("list", before_caret(earlier, @typed)) }
  }

  fn take_input(list: Str, event: TextEvent) {
    if direction_of(event.input_type) is not none {
      @typed = session.project.list
      return
    }

    if @typist.complete(session.project.list, event.selection) is some(stride) {
      session.end(stride)
    }

    set_list(list, gesture: :typing)
  }

  <code_view.CodeField
    id="list"
    aria-label="Kerning pairs"
    placeholder="A V -80"
    value={edit @typed}
    marks={@marks}
    on.keydown={
      // The field makes the edits for Enter and Tab itself, and those have no beforeinput.
      @typist.announce(event.key, event.selection)
      direction = direction_of(shortcuts.keys_of(event) else return) else return
      event.prevent_default()
      rewind(direction)
    }
    on.beforeinput={
      @typist.announce(event.input_type, event.selection)
      direction = direction_of(event.input_type) else return
      event.prevent_default()
      rewind(direction)
    }
    on.paste={@typist.announce("insertFromPaste", event.selection)}
    on.compositionstart={@typist.start_composing()}
    on.input={take_input(value, event)}
    on.blur={session.end(:step)}
  />
}

view SkippedLines() {
  skipped = pipeline.reading.skipped

  if skipped.is_empty() { return }

  <section class="card stack skipped">
    <h3>"{skipped.size.with_noun("line", "lines")} couldn't be read"</h3>
    <ul class="list">
      for it in skipped[..min(skipped.size, max_skipped_shown)] key it.line {
        <li>
          <div>
            <code>{it.text.first_bytes(80)}</code><small>"Line {it.line}. {it.fault.advice}"</small>
          </div>
        </li>
      }
    </ul>
    if skipped.size > max_skipped_shown {
      <p class="muted">"These are the first {max_skipped_shown}."</p>
    }
  </section>
}

view Formats() {
  <section class="card stack">
    <h3>"One pair to a line"</h3>
    <dl class="formats">
      <dt><code>"A V -80"</code></dt><dd>"with spaces or tabs"</dd>
      <dt><code>"ÁV -80"</code></dt><dd>"as you'd type it"</dd>
      <dt><code>"Aacute,V,-80"</code></dt><dd>"from a spreadsheet"</dd>
      <dt><code>"KPX A V -80"</code></dt><dd>"from an AFM file"</dd>
      <dt><code>"pos A V -80;"</code></dt><dd>"from a feature file"</dd>
    </dl>
    <p class="muted">
      "Mix them as you like. A # starts a comment. Your list stays in this browser."
    </p>
  </section>
}
