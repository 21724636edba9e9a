// All that the designer has typed or decided. Everything else on the page is worked out from this.
import json { Json }
import ./approval { Verdicts }
import ./coverage { Coverage }
import ./duplicates { Policy }
import ./glyph_list { Twins }
import ./own_classes { Edit, OwnClasses, Refusal }
import ./pairs { Pair, Pairs, Side, Units }
import ./pasting { pasted }
import ./reading { read_list }
import ./repertoire { Repertoire }
import ./rounding { Rounding }
import ./tolerance { Tolerance }

// These are OpenType's limits.
pub type Em = Int where 16 <= it <= 16_384, "An em has from 16 to 16,384 units."

pub data Project {
  list: Text = "",
  // While most of the list is cut away, this is what it had, so that pasting it back loses nothing.
  emptied_list: Text = "",
  // The list at the latest decision. It's none while that's the same as `uncut_list`, so as not to
  // be saved twice, and in a project that was saved without it.
  decided_list: Text? = none,
  kept_apart: Set<Text> = Set(),
  joined: Set<Twins> = Set(),
  policy: Policy = :latest,
  choices: Pairs = Map(),
  coverage: Coverage = :listed,
  verdicts: Verdicts = Map(),
  left_classes: OwnClasses = OwnClasses {},
  right_classes: OwnClasses = OwnClasses {},
  tolerance: Tolerance = 0,
  rounding: Rounding = :off,
  units_per_em: Em = 1000,
}

pub Project is Json

// Whether there's anything that another font's list would start without.
pub fn Project.has_decisions(self) -> Bool {
  @kept_apart.size + @joined.size + @choices.size + @verdicts.size > 0
    or @left_classes.placements.size + @right_classes.placements.size > 0
    or @coverage != :listed
}

// The list that the next edit is compared with.
fn Project.uncut_list(self) -> Str {
  if @emptied_list.is_empty() { @list } else { @emptied_list }
}

fn Project.list_at_decision(self) -> Str { @decided_list else @uncut_list() }

// Ties the decisions to today's list if one was made since `earlier`. Taking one back makes none.
pub fn Project.note_decisions(edit self, earlier: Project) {
  is_decision = @kept_apart.any(name => not earlier.kept_apart.has(name))
    or @joined.any(twins => not earlier.joined.has(twins))
    or @choices.any((pair, value) => earlier.choices.get(pair) != value)
    or @verdicts.any((fix, verdict) => earlier.verdicts.get(fix) != verdict)
    or (@coverage != earlier.coverage and @coverage != :listed)
  if is_decision { @tie_to_list() }
}

// Any edit but a release is a decision.
pub fn Project.edit_classes(edit self, side: Side, change: Edit, font: Repertoire) fails Refusal {
  claim if fails { identical(self, old self) }

  edit own = if side == :left { @left_classes } else { @right_classes }
  own = (copy own).edited(change, font)
  if change is not :release_class(_) | :release_letter(_) { @tie_to_list() }
}

// Replaces all her classes and left-out letters, and returns how many classes were read.
pub fn Project.paste_classes(edit self, file: Str, font: Repertoire) -> Int fails Refusal {
  claim if fails { identical(self, old self) }

  read = pasted(file, font)
  (@left_classes, @right_classes) = (read.left, read.right)
  @tie_to_list()
  read.class_count
}

fn Project.tie_to_list(edit self) {
  // A list with no pairs could turn into any font's, so the one that was emptied stands in for it.
  is_cut_down = not @emptied_list.is_empty() and not listed_in(@list).is_empty()
  @decided_list = if is_cut_down { @list } else { none }
}

// What was decided for one font mustn't count as approval for another. An edit is compared with the
// list before it, and with the one at the latest decision, since a font can be swapped bit by bit.
pub fn Project.set_list(edit self, list: Str) {
  claim @list == list
  claim @tolerance == old @tolerance and @rounding == old @rounding

  // Decisions stay only with the font whose list they were made on, and an edit keeps that list.
  claim if @has_decisions() {
    @list_at_decision() == (old self).list_at_decision()
      and likeness(listed_in(@list_at_decision()), listed_in(list)) != :another_font
  }

  // They're lost for no other reason than these two.
  claim likeness(listed_in((old self).list_at_decision()), listed_in(list)) == :another_font
    or likeness(listed_in((old self).uncut_list()), listed_in(list)) == :another_font
    or identical(self, Project {
      ..old self,
      list: @list,
      emptied_list: @emptied_list,
      decided_list: @decided_list,
    })

  (earlier, decided) = (Text(@uncut_list()), Text(@list_at_decision()))
  after = listed_in(list)
  change = likeness(listed_in(earlier), after)
  has_strayed =
    @has_decisions() and decided != earlier and likeness(listed_in(decided), after) == :another_font
  if change == :another_font or has_strayed {
    self = Project {
      list,
      decided_list: none,
      left_classes: OwnClasses {},
      right_classes: OwnClasses {},
      policy: @policy,
      tolerance: @tolerance,
      rounding: @rounding,
      units_per_em: @units_per_em,
    }

    return
  }

  @list = list
  @emptied_list = if change == :mostly_cut { earlier } else { "" }
  @decided_list = if @has_decisions() and decided != @uncut_list() { decided } else { none }
}

type Listed = Set<(Pair, Units)>
type Likeness = same_font | mostly_cut | another_font

// A list that has under half of the old pairs, and is at least half new, is taken to be another
// font's.
fn likeness(before: Listed, after: Listed) -> Likeness {
  shared = after.count(it => before.has(it))
  if 2 * shared >= before.size { return :same_font }
  if shared == after.size { return :mostly_cut }
  if 2 * shared <= after.size { :another_font } else { :same_font }
}

fn listed_in(list: Str) -> Listed {
  Set.of(read_list(list).entries.map(entry => (entry.pair, entry.value)))
}
