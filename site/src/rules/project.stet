// All that the designer has typed or decided. Everything else on the page is worked out from this.
import json { Json }
import ./approval { Verdicts }
import ./coverage { Coverage }
import ./duplicates { Policy }
import ./glyph_list { Twins }
import ./own_classes { Edit, OwnClasses, Refusal }
import ./pairs { Pair, Pairs, Side, Units }
import ./pasting { pasted }
import ./reading { read_list }
import ./repertoire { Repertoire }
import ./rounding { Rounding }
import ./tolerance { Tolerance }

// These are OpenType's limits.
pub type Em = Int where 16 <= it <= 16_384, "An em has from 16 to 16,384 units."

pub data Project {
  list: Text = "",
  // While all or most of the list is cut away, this is what it had, so that pasting it back loses
  // nothing. Otherwise it's empty.
  list_before_cut: Text = "",
  // The list at the latest decision, where that isn't `uncut_list`. So none always stands for
  // `uncut_list`, which isn't saved twice. Use `list_at_decision` and `set_list_at_decision`.
  decided_list: Text? = none,

  // The decisions.
  kept_apart: Set<Text> = Set(),
  joined: Set<Twins> = Set(),
  choices: Pairs = Map(),
  coverage: Coverage = :listed,
  verdicts: Verdicts = Map(),
  left_classes: OwnClasses = OwnClasses {},
  right_classes: OwnClasses = OwnClasses {},

  // The settings.
  policy: Policy = :latest,
  tolerance: Tolerance = 0,
  rounding: Rounding = :off,
  units_per_em: Em = 1000,
}

pub Project is Json { list_before_cut as "emptied_list" }

// This defines the decisions, which hold for one font only: they're all but the lists and settings.
fn Project.without_decisions(self) -> Project {
  Project {
    list: @list,
    list_before_cut: @list_before_cut,
    decided_list: @decided_list,
    policy: @policy,
    tolerance: @tolerance,
    rounding: @rounding,
    units_per_em: @units_per_em,
  }
}

pub fn Project.has_decisions(self) -> Bool {
  // `set_list` and its claims both rest on `without_decisions`, so this checks that by itself.
  claim result
    == (@kept_apart.size + @joined.size + @choices.size + @verdicts.size > 0
      or @left_classes.placements.size + @right_classes.placements.size > 0
      or @coverage != :listed)

  self != @without_decisions()
}

// The list that the next edit is compared with.
fn Project.uncut_list(self) -> Str {
  if @list_before_cut.is_empty() { @list } else { @list_before_cut }
}

fn Project.list_at_decision(self) -> Str { @decided_list else @uncut_list() }

fn Project.set_list_at_decision(edit self, list: Str) {
  @decided_list = if list == @uncut_list() { none } else { list }
}

// What has just been done to the project. Most changes show in a comparison with the project before
// them. A class's don't, since a paste that only drops letters looks just like a release.
type Change = class_edit(read Edit) | class_paste | since(read Project)

// Whether that made a decision. Taking one back makes none.
fn Project.is_decided_by(self, change: Change) -> Bool {
  // No kind of decision is overlooked here, even one that's added to Project later.
  claim if change is :since(earlier) and not earlier.has_decisions() {
    result
      == Project {
        ..self,
        left_classes: OwnClasses {},
        right_classes: OwnClasses {},
      }.has_decisions()
  }

  match change {
    :class_edit(made) => made is not :release_class(_) | :release_letter(_)
    :class_paste => true
    :since(earlier) => @kept_apart.any(name => not earlier.kept_apart.has(name))
      or @joined.any(twins => not earlier.joined.has(twins))
      or @choices.any((pair, value) => earlier.choices.get(pair) != value)
      or @verdicts.any((fix, verdict) => earlier.verdicts.get(fix) != verdict)
      or (@coverage != earlier.coverage and @coverage != :listed)
  }
}

// A new decision ties all the decisions to today's list.
fn Project.note(edit self, change: Change) {
  if not @is_decided_by(change) { return }

  // A list with no pairs could turn into any font's, so the one that was emptied stands in for it.
  is_cut_down = not @list_before_cut.is_empty() and not pairs_in(@list).is_empty()
  @set_list_at_decision(Text(if is_cut_down { @list } else { @uncut_list() }))
}

pub fn Project.note_decisions(edit self, earlier: Project) { @note(:since(earlier)) }

pub fn Project.edit_classes(edit self, side: Side, change: Edit, font: Repertoire) fails Refusal {
  claim if fails { identical(self, old self) }

  edit own = if side == :left { @left_classes } else { @right_classes }
  own = (copy own).edited(change, font)
  @note(:class_edit(change))
}

// Replaces all her classes and left-out letters, and returns how many classes were read.
pub fn Project.paste_classes(edit self, file: Str, font: Repertoire) -> Int fails Refusal {
  claim if fails { identical(self, old self) }

  read = pasted(file, font)
  (@left_classes, @right_classes) = (read.left, read.right)
  @note(:class_paste)
  read.class_count
}

// What was decided for one font mustn't count as approval for another. An edit is compared with the
// list before it, and with the one at the latest decision, since a font can be swapped bit by bit.
pub fn Project.set_list(edit self, list: Str) {
  claim @list == list
  claim @tolerance == old @tolerance and @rounding == old @rounding

  // Decisions stay only with the font whose list they were made on, and an edit keeps that list.
  claim if @has_decisions() {
    @list_at_decision() == (old self).list_at_decision()
      and change_between(pairs_in(@list_at_decision()), pairs_in(list)) != :another_font
  }

  // They're lost for no other reason than these two.
  claim change_between(pairs_in((old self).list_at_decision()), pairs_in(list)) == :another_font
    or change_between(pairs_in((old self).uncut_list()), pairs_in(list)) == :another_font
    or identical(self, Project {
      ..old self,
      list: @list,
      list_before_cut: @list_before_cut,
      decided_list: @decided_list,
    })

  (earlier, decided) = (Text(@uncut_list()), Text(@list_at_decision()))
  after = pairs_in(list)
  change = change_between(pairs_in(earlier), after)
  has_strayed = @has_decisions()
    and decided != earlier
    and change_between(pairs_in(decided), after) == :another_font
  if change == :another_font or has_strayed {
    self = Project { ..@without_decisions(), list, list_before_cut: "", decided_list: none }
    return
  }

  @list = list
  @list_before_cut = if change == :mostly_cut { earlier } else { "" }
  if @has_decisions() { @set_list_at_decision(decided) } else { @decided_list = none }
}

type PairValues = Set<(Pair, Units)>
type ListChange = same_font | mostly_cut | another_font

// A list that has under half of the old pairs, and is at least half new, is taken to be another
// font's.
fn change_between(before: PairValues, after: PairValues) -> ListChange {
  shared = after.count(it => before.has(it))
  if 2 * shared >= before.size { return :same_font }
  if shared == after.size { return :mostly_cut }
  if 2 * shared <= after.size { :another_font } else { :same_font }
}

fn pairs_in(list: Str) -> PairValues {
  Set.of(read_list(list).entries.map(entry => (entry.pair, entry.value)))
}
