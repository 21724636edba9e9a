// All that the designer has typed or decided. Everything else on the page is worked out from this.
import json { Json }
import ./approval { Verdicts }
import ./coverage { Coverage }
import ./duplicates { Policy }
import ./glyph_list { Twins }
import ./pairs { Pair, Pairs, Units }
import ./reading { read_list }
import ./tolerance { Tolerance }

// These are OpenType's limits.
pub type Em = Int where 16 <= it <= 16_384, "An em has from 16 to 16,384 units."

pub data Project {
  list: Text = "",
  // While most of the list is cut away, this is what it had, so that pasting it back loses nothing.
  emptied_list: Text = "",
  kept_apart: Set<Text> = Set(),
  joined: Set<Twins> = Set(),
  policy: Policy = :latest,
  choices: Pairs = Map(),
  coverage: Coverage = :listed,
  verdicts: Verdicts = Map(),
  tolerance: Tolerance = 0,
  units_per_em: Em = 1000,
}

pub Project is Json

// Whether there's anything that another font's list would start without.
pub fn Project.has_decisions(self) -> Bool {
  @kept_apart.size + @joined.size + @choices.size + @verdicts.size > 0 or @coverage != :listed
}

// A list that has under half of the old pairs, and is at least half new, is taken to be another
// font's. What was decided for the old one mustn't count as approval for that.
pub fn Project.set_list(edit self, list: Str) {
  earlier = if @emptied_list.is_empty() { copy @list } else { replace(edit @emptied_list, "") }
  (before, after) = (listed_in(earlier), listed_in(list))
  shared = after.count(it => before.has(it))
  if 2 * shared < before.size {
    if shared == after.size {
      @emptied_list = earlier
    } else if 2 * shared <= after.size {
      self = Project { policy: @policy, tolerance: @tolerance, units_per_em: @units_per_em }
    }
  }

  @list = list
}

fn listed_in(list: Str) -> Set<(Pair, Units)> {
  Set.of(read_list(list).entries.map(entry => (entry.pair, entry.value)))
}
