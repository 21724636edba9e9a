// The page's frame: its heading, a tab for each stage, and the stage that's showing.
import icons { Icon }
import widgets/shortcuts
import widgets/tabs
import widgets/toasts
import widgets/tooltips
import ./pipeline
import ./rules/undoing { Direction }
import ./session
import ./stage { Stage }
import ./views/duplicates { DuplicatesStage }
import ./views/names { NamesStage }
import ./views/oversights { OversightsStage }
import ./outcome
import ./views/classes { ClassesStage }
import ./views/export { ExportStage }
import ./views/list { ListStage, start_blank }

const commands = [
  shortcuts.Command { id: Direction.undo, label: "Undo", keys: "mod+z" },
  shortcuts.Command { id: Direction.redo, label: "Redo", keys: "mod+shift+z" },
]

view Page() {
  var listener = shortcuts.Listener()

  <main on.keydown={session.rewind(:step, @listener.press(event, commands) else return)}>
    <Masthead/>
    <tabs.Tabs
      id="stages"
      class="stages"
      aria-label="Stages"
      items={Stage.all}
      selected={stage.current}
      on.select={stage.show(value)}
    >
      view label(item) {
        <span class="stage-title">{item.title}</span>
        <span class="stage-figure" class.needs-attention={needs_attention(item)}>
          {figure(item)}
        </span>
      }
    </tabs.Tabs>
    <tabs.Panel id="stages" class="stage">
      match stage.current {
        :list => <ListStage/>
        :names => <NamesStage/>
        :duplicates => <DuplicatesStage/>
        :oversights => <OversightsStage/>
        :classes => <ClassesStage/>
        :export => <ExportStage/>
      }
    </tabs.Panel>
    <toasts.ToastList/>
    <tooltips.Tooltips/>
  </main>
}

view Masthead() {
  <header class="masthead">
    <hgroup>
      <h1>"Kerning Pairs " <em>"into"</em> " Classes"</h1>
      <p>"Condense years of pairs into a few rules, and find the accents that got left behind."</p>
    </hgroup>
    <div class="row">
      <button
        class="ghost icon"
        aria-label="Undo"
        data-tip="Undo"
        disabled={not session.can_undo}
        on.click={session.rewind(:step, :undo)}
      >
        <Icon name={icons.undo_2}/>
      </button>
      <button
        class="ghost icon"
        aria-label="Redo"
        data-tip="Redo"
        disabled={not session.can_redo}
        on.click={session.rewind(:step, :redo)}
      >
        <Icon name={icons.redo_2}/>
      </button>
      if session.is_example {
        <span class="muted">"This is an example."</span>
        <button class="primary" on.click={start_blank()}>"Paste your own list"</button>
      }
    </div>
  </header>
}

// What a stage has come to, in a few words.
fn figure(item: Stage) -> Text {
  match item {
    :list if not pipeline.reading.skipped.is_empty() =>
      pipeline.reading.skipped.size.with_noun("line", "lines") + " not read"
    :list => pipeline.reading.entries.size.with_noun("line", "lines") + " read"
    :names => pipeline.naming.names.size.with_noun("letter", "letters")
    :duplicates => pipeline.settled.size.with_noun("pair", "pairs")
    :oversights => match pipeline.open_oversights.size {
      0 => "none to review"
      count => "{count.with_commas()} to review"
    }
    :classes if outcome.is_searching => "grouping…"
    :classes => outcome.kerning.rules.size.with_noun("rule", "rules")
    :export => "features or UFO"
  }
}

fn needs_attention(item: Stage) -> Bool {
  match item {
    :list => not pipeline.reading.skipped.is_empty()
    :oversights => not pipeline.open_oversights.is_empty()
    else => false
  }
}
