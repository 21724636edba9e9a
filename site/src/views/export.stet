// The last stage, where the result is copied or downloaded.
import browser
import icons { Icon }
import extra/code_view
import ../outcome
import ../pipeline
import ../rules/names { merged_names }
import ../rules/writing { Format, write }
import ../stage
import ./classes { WhenCondensed }
import ./tolerance { TolerancePanel }
import ./wording { first_few }

table purpose(format: Format) -> Str {
  :features => "OpenType feature code, with the classes first."
  :groups   => "The classes, for a UFO. It replaces any groups that the UFO has."
  :kerning  => "The adjustments and exceptions, for a UFO. It needs groups.plist."
  :pairs    => "The result expanded into pairs again, to compare with your list."
}

var chosen = Format.features

live text = write(@chosen, outcome.condensed, pipeline.settled, pipeline.alphabet)

pub view ExportStage() {
  <WhenCondensed>
    <TolerancePanel/>
    <div class="with-aside aside-first">
      <div class="export"><code_view.Code text={@text} title={@chosen.file_name}/></div>
      <aside class="stack">
        <Formats/>
        <LooseEnds/>
      </aside>
    </div>
  </WhenCondensed>
}

view Formats() {
  <section class="card stack">
    <fieldset class="export-formats">
      <legend>"Format"</legend>
      for format in Format.all {
        <label>
          <input
            type="radio"
            name="format"
            aria-label={format.file_name}
            checked={format == @chosen}
            on.change={@chosen = format}
          />
          <span><b>{format.file_name}</b><small>{purpose(format)}</small></span>
        </label>
      }
    </fieldset>
    <button
      class="primary"
      disabled={outcome.is_searching}
      on.click={Files.download(File([@text], @chosen.file_name))}
    >
      <Icon name={icons.download}/>"Download {@chosen.file_name}"
    </button>
  </section>
}

view LooseEnds() {
  live merged = merged_names(pipeline.reading.entries, pipeline.naming.name_of)
  (skipped, open) = (pipeline.reading.skipped.size, pipeline.open_oversights.size)

  if skipped == 0 and open == 0 and @merged.is_empty() { return }

  <section class="card stack loose-ends">
    <h3>"Before you go"</h3>
    if skipped > 0 {
      <p>
        "This leaves out {skipped.with_noun("line", "lines")} that couldn't be read. "
        <button class="link" on.click={stage.show(:list)}>"See the list"</button>
      </p>
    }
    if not @merged.is_empty() { <MergedNames merged={@merged}/> }
    if open > 0 {
      <p>
        "Nothing has been done about {open.with_noun("oversight", "oversights")}. "
        <button class="link" on.click={stage.show(:oversights)}>"Review"</button>
      </p>
    }
  </section>
}

view MergedNames(merged: Map<Text, Text>) {
  count = merged.size.with_noun("glyph name was", "glyph names were")
  merges = merged.map((glyph, name) => "{glyph} into {name}")

  <p class="merged">
    "{count} merged: {first_few(merges)}. If your font has such a glyph, it gets no kerning. "
    <button class="link" on.click={stage.show(:names)}>"See the names"</button>
  </p>
}
