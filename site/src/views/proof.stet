// A line of text set twice, with the listed kerning and with the result.
import icons { Icon }
import unicode
import uploads
import ../outcome
import ../pipeline
import ../preview_font
import ../rules/pairs { Pair, Pairs, Units, value_in }
import ../rules/project { Em }
import ../session
import ./specimen { Glyph, signed }

var text = "“ÁVATAR” Ťava, Tőke, HAŸ, Two Wózki."

live letters = unicode.graphemes(@text).list().map(typed => pipeline.alphabet.name_of(typed))

pub view Proof() {
  <section class="card stack proof">
    <div class="row">
      <label class="proof-text">"Try some text" <input maxlength="80" value={edit @text}/></label>
      <label>
        "Units per em"
        <input
          class="em"
          inputmode="numeric"
          value={session.project.units_per_em}
          on.change={set_em(value)}
        />
      </label>
      <uploads.FileButton
        accept=".otf,.ttf,.woff,.woff2"
        multiple={false}
        on.files={if value.first() is some(file) { preview_font.load(file) }}
      >
        <Icon name={icons.type}/>{preview_font.loaded else "Preview in your font"}
      </uploads.FileButton>
    </div>
    <div class="proof-lines">
      <ProofLine title="Your list" pairs={pipeline.settled}/>
      <ProofLine title="Result" pairs={outcome.condensed.expanded}/>
    </div>
  </section>
}

fn set_em(units: Em) { session.change((edit it) => it.units_per_em = units) }

view ProofLine(title: Str, pairs: Pairs) {
  <span class="muted">{title}</span>
  <p class="specimen proof-line" aria-label={title}>
    for at, letter in @letters key at {
      value = value_before(at, pairs)
      is_changed = value != value_before(at, pipeline.settled)
      if value != 0 or is_changed {
        <span class="gap" class.changed={is_changed}><small>{signed(value)}</small></span>
      }
      <Glyph name={letter} after={value}/>
    }
  </p>
}

fn value_before(at: Int, pairs: Pairs) -> Units {
  if at == 0 {
    0
  } else {
    value_in(pairs, Pair { left: @letters[at - 1], right: @letters[at] })
  }
}
