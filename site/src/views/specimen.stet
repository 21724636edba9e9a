// Letters drawn with a given spacing, and with none of the preview font's own kerning.
import ../pipeline
import ../rules/pairs { Pair, Units }
import ../rules/spelling
import ../session

live units_per_em = session.project.units_per_em

// A glyph whose letter isn't known is shown by its name.
pub view Glyph(name: Str, after: Units = 0) {
  text = spelling.text_of(name)
  suffix = spelling.split_suffix(name).1
  shift = F64(after) / F64(@units_per_em)

  <span
    class="letterform"
    class.unknown={text is none}
    class.small-cap={suffix is ".sc" | ".smcp"}
    style.margin-left="{shift.clamp(-1.0, 1.0)}em"
  >
    if text is some(letter) { {letter} } else { <small>{name}</small> }
  </span>
}

pub view Specimen(pair: Pair, value: Units) {
  <span class="specimen" data-tip="{pair.left} {pair.right}">
    <Glyph name={pair.left}/>
    <Glyph name={pair.right} after={value}/>
  </span>
}

pub fn label(name: Str) -> Text { pipeline.alphabet.label(name) }

pub fn pair_label(pair: Pair) -> Text { "{label(pair.left)} {label(pair.right)}" }

// With a true minus sign, and a plus for an adjustment that opens a pair up.
pub fn signed(value: Int) -> Text {
  if value < 0 { "−{-value}" } else if value > 0 { "+{value}" } else { "0" }
}
