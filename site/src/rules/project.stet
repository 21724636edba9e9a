// All that the designer has typed or decided. Everything else on the page is worked out from this.
import json { Json }
import ./approval { Verdicts }
import ./coverage { Coverage }
import ./duplicates { Policy }
import ./glyph_list { Twins }
import ./pairs { Pairs }
import ./tolerance { Tolerance }

// These are OpenType's limits.
pub type Em = Int where 16 <= it <= 16_384, "An em has from 16 to 16,384 units."

pub data Project {
  list: Text = "",
  // While the list is empty, this is what it had, so that cutting it and pasting it loses nothing.
  emptied_list: Text = "",
  kept_apart: Set<Text> = Set(),
  joined: Set<Twins> = Set(),
  policy: Policy = :latest,
  choices: Pairs = Map(),
  coverage: Coverage = :listed,
  verdicts: Verdicts = Map(),
  tolerance: Tolerance = 0,
  units_per_em: Em = 1000,
}

pub Project is Json

// A list that keeps under half of the old lines is taken to be another font's. What was decided
// for the old one mustn't count as approval for that.
pub fn Project.set_list(edit self, list: Str) {
  earlier = if @list.is_blank() { replace(edit @emptied_list, "") } else { copy @list }
  (before, after) = (earlier.lines(), Set.of(list.lines()))
  if list.is_blank() {
    @emptied_list = earlier
  } else if 2 * before.count(line => after.has(line)) < before.size {
    self = Project { policy: @policy, tolerance: @tolerance, units_per_em: @units_per_em }
  }

  @list = list
}
