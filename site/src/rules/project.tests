import ./approval { Fix }
import ./classes { Class }
import ./helpers { font_of }

fn decided() -> Project {
  var project = Project { list: "A V -80\nAacute W -60\nA W -60\nT o -70", tolerance: 5 }
  project.verdicts[Fix { pair: Pair { left: "Aacute", right: "V" }, from: 0, to: -80 }] = :accepted
  project.choices[Pair { left: "T", right: "o" }] = -70
  project.kept_apart.add("uni00C1")
  project.joined.add(:capital)
  edit_classes(edit project, :left, :make("apex", "A Á"))
  edit_classes(edit project, :right, :take_out(Class { name: "V", letters: ["V", "W"] }, "W"))
  project
}

fn edit_classes(edit project: Project, side: Side, change: Edit) {
  project.edit_classes(side, change, font_of(project)) catch refusal { panic("{refusal.reason}") }
}

test "decisions outlast an edit" {
  var project = decided()
  project.set_list("A V -80\nAacute W -60\nP A -40")
  expect project
    == Project { ..decided(), list: "A V -80\nAacute W -60\nP A -40", decided_list: decided().list }
}

test "decisions outlast cutting the whole list and pasting it back" {
  var project = decided()
  for list in ["", "\n", decided().list[..]] { project.set_list(list) }
  expect project == decided()
}

test "decisions outlast a stray key, cutting most of the list, or a change of layout" {
  var project = decided()
  project.set_list(each("x", "T o -70", "A,V,-80\nAacute,W,-60\nA,W,-60\nT,o,-70"))
  project.set_list(decided().list)
  expect project == decided()
}

test "a line that was left behind doesn't make another font's list the same" {
  var project = decided()
  list = "T o -70\nA V -90\nA W -50"
  for text in ["T o -70", list] { project.set_list(text) }
  expect project == Project { list, tolerance: 5 }
}

test "blank lines and comments don't make two fonts' lists the same" {
  var project = Project { ..decided(), list: "# Capitals\n\nA V -80\n\nA W -60\n\n" }
  project.set_list("# Capitals\n\nA V -90\n\nA W -50\n\n")
  expect project.verdicts.is_empty()
}

test "decisions don't carry over to another list" (is_emptied_first: Bool) {
  var project = decided()
  if is_emptied_first { project.set_list("") }
  project.set_list("A V -80\nAacute Y -50")
  expect project == Project { list: "A V -80\nAacute Y -50", tolerance: 5 }
}

table Layout | opening: Str | divider: Str | ending: Str {
  spaces     | ""           | " "          | ""
  tabs       | ""           | "\t"         | " # checked"
  commas     | ""           | ","          | ""
  feature    | "pos "       | " "          | ";"
}

table Padding | line: Str {
  blank       | ""
  comment     | "# Capitals"
  heading     | "StartKernData"
  stray_key   | "x"
}

// How a list is written down, which says nothing about whose it is.
data Style { layout: Layout, padding: List<Padding> }

fn Style.write(self, lefts: Str, value: Int) -> Text {
  divider = @layout.divider
  pairs = lefts.chars.list()
    .map(left => "{@layout.opening}{left}{divider}V{divider}{value}{@layout.ending}")
  (@padding.map(it => Text(it.line)) + pairs).join("\n")
}

const font_letters = "AFLPRTaeor"

// Each cut leaves some of what the one before it left.
data Cut { left: u8, style: Style }

fn after_cuts(style: Style, cuts: [Cut]) -> Project {
  var project = Project { ..decided(), list: style.write(font_letters, -80) }
  var size = font_letters.size
  for cut in cuts {
    size = cut.left % (size + 1)
    project.set_list(cut.style.write(font_letters[..size], -80))
  }

  project
}

test "however a list is cut down and written out again, it keeps its decisions" (
  first: Style,
  cuts: List<Cut>,
  last: Style,
) {
  var project = after_cuts(first, cuts)
  list = last.write(font_letters, -80)
  project.set_list(list)
  expect project.list_at_decision() == first.write(font_letters, -80)
  expect project == Project { ..decided(), list, decided_list: project.decided_list }
}

test "however it's written, a list with other values has none of the decisions" (
  first: Style,
  cuts: List<Cut>,
  last: Style,
) {
  var project = after_cuts(first, cuts)
  list = last.write(font_letters, -90)
  project.set_list(list)
  expect project == Project { list, tolerance: 5 }
}

// Here a list is a set of numbered lines, and an edit adds or deletes a run of them.
type Number = Int where 0 <= it < 12
type Step = add(from: Number, to: Number) | delete(from: Number, to: Number) | paste_back | decide

fn text_of(lines: Set<Int>) -> Text { lines.keys().map(line => "A V {line}").join("\n") }

fn has_strayed(lines: Set<Int>, from: Set<Int>) -> Bool {
  (kept, lost, added) = (
    from.count(it => lines.has(it)),
    from.count(it => not lines.has(it)),
    lines.count(it => not from.has(it)),
  )
  kept < lost and added >= max(1, kept)
}

test "decisions last until a list is another font's, however many edits it takes" (
  size: Number,
  steps: List<Step>,
) {
  var lines = Set.of(List.filled_by(size, line => line))
  var project = Project { ..decided(), list: text_of(lines) }
  var at_decision = copy lines, uncut = copy lines
  for at, step in steps {
    match step {
      :add(from, to) => for line in from..=to { lines.add(line) }
      :delete(from, to) => for line in from..=to { lines.swap_remove(line) }
      :paste_back => lines = at_decision
      :decide => {
        earlier = copy project
        project.kept_apart.add("glyph{at}")
        project.note_decisions(earlier)
        at_decision = if lines.is_empty() { uncut } else { lines }
      }
    }

    project.set_list(text_of(lines))
    if has_strayed(lines, at_decision) or has_strayed(lines, uncut) {
      expect project == Project { list: text_of(lines), tolerance: 5 }
      return
    }

    expect project.verdicts == decided().verdicts
    if 2 * lines.size >= uncut.size or lines.any(it => not uncut.has(it)) { uncut = lines }
  }
}

// Makes a change once a second font is below the first, and then deletes the first.
fn outlasts_the_first_font(make_change: fn(edit Project)) -> Bool {
  second = "P A -40\nL T -60"
  var project = Project { ..decided(), coverage: :western }
  project.set_list("{project.list}\n{second}")
  earlier = copy project
  make_change(edit project)
  project.note_decisions(earlier)
  project.set_list(second)
  project.has_decisions()
}

test "each kind of decision ties all the decisions to the list as it is then" {
  (pair, fix) = (decided().choices.keys()[0], decided().verdicts.keys()[0])
  expect outlasts_the_first_font((edit it) => it.kept_apart.add("uni015E"))
  expect outlasts_the_first_font((edit it) => it.joined.add(:lowercase))
  expect outlasts_the_first_font((edit it) => it.choices[pair] = -60)
  expect outlasts_the_first_font((edit it) => it.verdicts[fix] = :rejected)
  expect outlasts_the_first_font((edit it) => it.verdicts[Fix { ..fix, to: -70 }] = :accepted)
  expect outlasts_the_first_font((edit it) => it.coverage = :central)
}

test "each edit of a class is a decision, unless it's a release" {
  apex = Class { name: "apex", letters: ["A", "Aacute"] }
  decisions: List<Edit> = [
    :make("flat", "P"),
    :keep(Class { name: "L", letters: ["L", "P"] }),
    :add(apex, "P"),
    :take_out(apex, "A"),
    :rename(apex, "A"),
  ]
  for change in decisions {
    expect outlasts_the_first_font((edit it) => edit_classes(edit it, :left, change))
  }

  expect not outlasts_the_first_font(
    (edit it) => edit_classes(edit it, :left, :release_class("apex"))
  )
  expect not outlasts_the_first_font(
    (edit it) => edit_classes(edit it, :right, :release_letter("W"))
  )
}

test "a paste is a decision, even if it only does away with letters" {
  expect outlasts_the_first_font(
    (edit it) => _ = it.paste_classes("@L_apex = [A];", font_of(it)) catch _ { panic("refused") }
  )
}

test "a class on either side is a decision by itself" (side: Side) {
  var project = Project { list: "A V -80" }
  edit_classes(edit project, side, :make("apex", "A"))
  expect project.has_decisions()
}

test "a setting that outlasts a font is no decision, and nor is taking one back" {
  expect not outlasts_the_first_font((edit it) => it.tolerance = 9)
  expect not outlasts_the_first_font((edit it) => it.rounding = :tens)
  expect not outlasts_the_first_font((edit it) => it.policy = :earliest)
  expect not outlasts_the_first_font((edit it) => it.units_per_em = 2048)
  expect not outlasts_the_first_font((edit it) => it.verdicts.clear())
  expect not outlasts_the_first_font((edit it) => it.coverage = :listed)
}

expect json.try_decode<Project>(json.encode(decided())) == decided()
