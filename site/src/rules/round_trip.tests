// Follows a list from its text to each export, through the stages that no proof joins up.
import ./approval { Condensed, Fix, amend, condense }
import ./coverage { Coverage }
import ./duplicates { Policy }
import ./glyph_list { Twins }
import ./grid { Grid }
import ./helpers {
  FirstStages, Nudge, Press, Stroke, exported, first_stages, font_of, painted, pairs_and_alphabet,
}
import ./ladder { climb }
import ./model { Spelled }
import ./oversights { Oversight, find }
import ./pairs { Pair, Pairs, Side, Units, value_in }
import ./project { Project }
import ./review
import ./rounding { Rounding }
import ./spelling { standard_name, text_of }
import ./tolerance { Tolerance, moves }
import ./writing { Format, write }

// What the later stages make of a project, chained as in outcome.stet.
fn outcome(project: Project) -> Condensed {
  FirstStages { settled, alphabet, verdicts, font } = first_stages(project)
  fixes = find(settled, alphabet, verdicts).flat_map(it => it.fixes)
  (left, right) = (project.left_classes.places(font), project.right_classes.places(font))
  grid = Grid(amend(settled, fixes, verdicts), alphabet, left: left, right: right)
  draft = climb(grid)[project.tolerance].draft(grid)
  condense(settled, fixes, verdicts, draft, project.tolerance, rounding: project.rounding)
}

// The pairs that a font would get from each export.
fn rebuilt(project: Project) -> List<Pairs> {
  (pairs, alphabet) = pairs_and_alphabet(project)
  exported(outcome(project), pairs, alphabet)
}

// A font's glyphs, many of which look alike.
table Glyph | called: Str {
  a         | "A"
  a_acute   | "Aacute"
  t         | "T"
  t_cedilla | "uni0162"
  t_named   | "Tcommaaccent"
  t_coded   | "uni021A"
  t_small   | "tcommaaccent.sc"
  low_t     | "t"
  low_named | "tcommaaccent"
  low_coded | "uni021B"
}

table Style | prefix: Str {
  bare      | ""
  editor    | "/"
  feature   | "\\"
}

type Tens = Int where -2 <= it <= 1
data Line { left: Glyph, right: Glyph, tens: Tens, style: Style }

test "a list in a font's own glyph names comes back whole in every export" (lines: List<Line>) {
  var list = "", listed = Pairs()
  for line in lines {
    (left, right, prefix) = (line.left.called, line.right.called, line.style.prefix)
    list.add("{prefix}{left} {prefix}{right} {10 * line.tens}\n")
    listed[Pair { left, right }] = 10 * line.tens
  }

  for pairs in rebuilt(Project { list }) { expect moves(listed, pairs) == [] }
}

// Kerns a few spellings with a few others, so that a list has classes and duplicates.
type Few = List<Spelled> where 1 <= it.size <= 4
data Patch { lefts: Few, rights: Few, tens: Nudge, ones: Nudge }
type Patches = List<Patch> where 1 <= it.size <= 12

// A list, and what's decided about its names and duplicates. A click is on some line's value.
data Drawn {
  patches: Patches,
  kept_apart: List<Spelled>,
  joined: List<Twins>,
  policy: Policy,
  clicks: List<u8>,
}

// The project, and each of its lines as the model names it.
fn Drawn.project(self) -> (Project, List<(Pair, Units)>) {
  var lines = List<model.Line>()
  for patch in @patches {
    for left in patch.lefts {
      for right in patch.rights {
        lines.push(model.Line { left, right, value: 10 * patch.tens + patch.ones })
      }
    }
  }

  var project = Project {
    list: lines.map(line => "{line.left.written} {line.right.written} {line.value}").join("\n"),
    kept_apart: Set.of(@kept_apart.filter(it => it.glyph != "").map(it => Text(it.glyph))),
    joined: Set.of(@joined),
    policy: @policy,
  }

  name_of =
    Map.of(Spelled.all, it => (it, model.name_for(it, lines, project.kept_apart, project.joined)))
  listed =
    lines.map(line => (Pair { left: name_of[line.left], right: name_of[line.right] }, line.value))
  for click in @clicks {
    (pair, value) = listed[click % listed.size]
    project.choices[pair] = value
  }

  (project, listed)
}

test "at zero tolerance every export has the model's pairs, however they're spelled and settled" (
  drawn: Drawn,
) {
  (project, listed) = drawn.project()
  wanted = model.values_for(listed, project.policy, project.choices)
  expect first_stages(project).settled == wanted
  exports = rebuilt(project)
  for pairs in exports { expect moves(wanted, pairs) == [] }

  // pairs.txt also has the zeros that were written out, and no other.
  expect exports.last() == wanted
}

test "any export's classes can be pasted back at another tolerance, and move no pair beyond it" (
  drawn: Drawn,
  first: Tolerance,
  second: Tolerance,
  is_ufo: Bool,
) {
  set_time_limit(2m)
  (started, listed) = drawn.project()
  (pairs, alphabet) = pairs_and_alphabet(started)
  before = outcome(Project { ..started, tolerance: first })
  if Side.all.all(side => before.kerning.classes(side).class_of.is_empty()) { return }

  var project = Project { ..started, tolerance: second }
  format: Format = if is_ufo { :groups } else { :features }
  count = project.paste_classes(write(format, before, pairs, alphabet), font_of(project))
  expect count == Side.all.sum(side => before.kerning.classes(side).list().size)

  after = outcome(project)
  for side in Side.all {
    for class in before.kerning.classes(side).list() {
      expect after.kerning.classes(side).members(:class(class.name)) == class.letters
    }
  }

  wanted = model.values_for(listed, project.policy, project.choices)
  for export in exported(after, pairs, alphabet) {
    expect moves(wanted, export, beyond: second) == []
  }
}

// A plain model of what a press should do to each fix. `accepted` has those that are decided.
fn model_press(press: Press, cards: [Oversight], edit accepted: Map<Fix, Bool>) {
  match press {
    :accept_likely => {
      for card in cards.filter(it => it.subject.suspicion.is_likely) {
        for fix in card.fixes { _ = accepted.get_or_insert(fix, true) }
      }
    }
    :decide(at, verdict) => {
      for fix in cards[at % cards.size].fixes {
        if verdict is none {
          accepted.swap_remove(fix)
        } else {
          accepted[fix] = verdict == some(:accepted)
        }
      }
    }
    :toggle(at, within) => {
      card = cards[at % cards.size]
      clicked = card.fixes[within % card.fixes.size]
      for fix in card.fixes {
        accepted[fix] = (accepted.get(fix) else false) != (fix == clicked)
      }
    }
  }
}

test "every export stays within the tolerance of the list and its accepted fixes, and they all agree" (
  drawn: Drawn,
  coverage: Coverage,
  presses: List<Press>,
  tolerance: Tolerance,
  rounding: Rounding,
) {
  set_time_limit(2m)
  (started, listed) = drawn.project()
  var project = Project { ..started, coverage, tolerance, rounding }, accepted = Map<Fix, Bool>()
  (pairs, alphabet) = pairs_and_alphabet(project)
  for press in presses {
    cards = find(pairs, alphabet, project.verdicts)
    if cards.is_empty() { break }
    press.make(cards, edit project.verdicts)
    model_press(press, cards, edit accepted)
  }

  var wanted = model.values_for(listed, project.policy, project.choices)
  for fix in find(pairs, alphabet, project.verdicts).flat_map(it => it.fixes) {
    if accepted.get(fix) == true { wanted[fix.pair] = fix.to }
  }

  exports = rebuilt(project)
  for export in exports {
    expect moves(wanted, export, beyond: tolerance) == [] and moves(exports[0], export) == []
  }
}

test "a pair that's written in after the review is exported as it's written" (
  drawn: Drawn,
  coverage: Coverage,
  written: List<Tens>,
) {
  set_time_limit(2m)
  var project = Project { ..drawn.project().0, coverage, policy: :latest, choices: Map() }
  (pairs, alphabet) = pairs_and_alphabet(project)
  cards = find(pairs, alphabet, project.verdicts)
  for card in cards { review.decide(edit project.verdicts, card, :accepted) }

  missing = cards.flat_map(it => it.fixes).filter(fix => not pairs.has(fix.pair))
  var added = Pairs()
  for at in 0..min(missing.size, written.size) { added[missing[at].pair] = 10 * written[at] }
  for pair, value in added { project.list.add("\n{pair.left} {pair.right} {value}") }

  for export in rebuilt(project) {
    for pair, value in added { expect value_in(export, pair) == value }
  }
}

// Writes each letter by its name, by its code or as it's typed, as its place in `forms` says.
fn respelled(pairs: Pairs, forms: [u8]) -> Text {
  spelled = Map.of(helpers.names, name => {
    text = text_of(name) else panic("these names are known")
    ways: List<Text> = [name, "uni{Int(text.chars.list()[0]).hex(4).upper_ascii()}", text]
    (name, ways[(forms.get(helpers.names.find(name) else 0) else 0) % ways.size])
  })

  pairs.map((pair, value) => "{spelled[pair.left]} {spelled[pair.right]} {value}").join("\n")
}

fn by_letter(pairs: Pairs) -> Pairs {
  Map.of_pairs(
    pairs.map(
      (pair, value) => (
        Pair { left: standard_name(pair.left) else "", right: standard_name(pair.right) else "" },
        value,
      )
    )
  )
}

test "spelling a reviewed list's letters another way changes no pair in an export" (
  strokes: List<Stroke>,
  presses: List<Press>,
  before: List<u8>,
  after: List<u8>,
) {
  set_time_limit(2m)
  listed = painted(strokes)
  var project = Project { list: respelled(listed, before) }
  (pairs, alphabet) = pairs_and_alphabet(project)
  for press in presses {
    cards = find(pairs, alphabet, project.verdicts)
    if cards.is_empty() { break }
    press.make(cards, edit project.verdicts)
  }

  wanted = by_letter(rebuilt(project)[0])
  project.list = respelled(listed, after)
  for export in rebuilt(project) { expect moves(wanted, by_letter(export)) == [] }
}
