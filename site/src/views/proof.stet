// A line of text set twice, with the listed kerning and with the result.
import unicode
import ../outcome
import ../pipeline
import ../rules/pairs { Pair, Pairs, Units, value_in }
import ./font_settings { FontSettings }
import ./specimen { Glyph, signed }

var text = "“ÁVATAR” Ťava, Tőke, HAŸ, Two Wózki."

live letters = unicode.graphemes(@text).list().map(typed => pipeline.alphabet.name_of(typed))

pub view Proof() {
  <section class="card stack proof">
    <div class="row">
      <label class="proof-text">"Try some text" <input maxlength="80" value={edit @text}/></label>
      <FontSettings/>
    </div>
    <div class="proof-lines">
      <ProofLine title="Your list" pairs={pipeline.settled}/>
      <ProofLine title="Result" pairs={outcome.condensed.expanded}/>
    </div>
    <p class="muted">
      "Numbers in red differ from your list. A slip stays in the result until you accept its fix."
    </p>
  </section>
}

view ProofLine(title: Str, pairs: Pairs) {
  <span class="muted">{title}</span>
  <p class="specimen proof-line" aria-label={title}>
    for at, letter in @letters key at {
      value = value_before(at, pairs)
      is_changed = value != value_before(at, pipeline.settled)
      if value != 0 or is_changed {
        <span class="gap" class.changed={is_changed}><small>{signed(value)}</small></span>
      }
      <Glyph name={letter} after={value}/>
    }
  </p>
}

fn value_before(at: Int, pairs: Pairs) -> Units {
  if at == 0 {
    0
  } else {
    value_in(pairs, Pair { left: @letters[at - 1], right: @letters[at] })
  }
}
