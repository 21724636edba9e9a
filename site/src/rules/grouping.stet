// Joins groups of letters that behave alike on one side.
import ./grid { Block, Grid, Groups }
import ./pairs { Side }
import ./span { Span, fullest }
import ./tolerance { Tolerance }

// Joining the twins first keeps them from being drawn, one by one, to some looser match.
pub type Likeness = twins | near

// How a group is spaced against each group on the other side, by that group's number.
data Profile { letters: List<Int>, spans: Map<Int, Span> = Map() }

// `blocks` has to be for these groups. A group is never split, letters that the designer has placed
// differently never meet, and the answer is in alphabetical order.
pub fn joined(
  grid: Grid,
  groups: Groups,
  blocks: [Block],
  side: Side,
  likeness: Likeness,
  tolerance: Tolerance,
) -> Groups {
  var leaders = List<Profile>(), leaders_by_partner = Map<Int, List<Int>>()
  for profile in take largest_first(groups, blocks, side, tolerance) {
    partners = profile.partners(tolerance)
    best = candidates(partners, leaders_by_partner, leaders.size)
      .filter(at => grid.share_a_place(side, leaders[at].letters[0], profile.letters[0]))
      .map(at => (at, gain(grid, leaders[at], profile, likeness, tolerance)))
      .filter(((_, gained)) => gained > 0)
      .min_by(((_, gained)) => -gained)

    if best is some((at, _)) {
      leaders[at].absorb(profile, tolerance)
    } else {
      for partner in partners {
        leaders_by_partner.get_or_insert(partner, []).push(leaders.size)
      }

      leaders.push(profile)
    }
  }

  Groups {
    members: leaders.map(leader => leader.letters.sorted()).sorted_by(letters => letters[0]),
  }
}

fn largest_first(
  groups: Groups,
  blocks: [Block],
  side: Side,
  tolerance: Tolerance,
) -> List<Profile> {
  var profiles = groups.members.map(letters => Profile { letters })
  for block in blocks {
    (own, partner) = if side == :left {
      (block.left, block.right)
    } else {
      (block.right, block.left)
    }

    profiles[own].spans[partner] = fullest(block.values, tolerance)
  }

  profiles.sort_by(profile => -profile.letters.size)
  profiles
}

// The groups that this one needs a rule with.
fn Profile.partners(self, tolerance: Tolerance) -> List<Int> {
  @spans.filter_map((partner, span) => if span.rounds_to_zero(tolerance) { none } else { partner })
}

// A leader is only worth comparing if it's kerned with over half of the same partners.
fn candidates(
  partners: [Int],
  leaders_by_partner: Map<Int, List<Int>>,
  leader_count: Int,
) -> List<Int> {
  var shared = List.filled(leader_count, 0), found = List<Int>()
  for partner in partners {
    for leader in leaders_by_partner.get(partner) else continue {
      shared[leader] += 1
      if shared[leader] == partners.size / 2 + 1 { found.push(leader) }
    }
  }

  found
}

// Each partner that the two agree on saves a rule, and each that they don't costs exceptions.
// Those count double between unrelated letters, so that a class isn't made of a chance overlap.
fn gain(
  grid: Grid,
  leader: Profile,
  other: Profile,
  likeness: Likeness,
  tolerance: Tolerance,
) -> Int {
  var saved = 0, clashes = 0
  for partner, span in other.spans {
    leading = leader.spans.get(partner) else Span {}
    if not span.joined(leading).fits(tolerance) {
      clashes += 1
    } else if not span.rounds_to_zero(tolerance) and not leading.rounds_to_zero(tolerance) {
      saved += 1
    }
  }

  clashes += leader.spans.count(
    (partner, span) => not other.spans.has(partner) and not span.joined(Span {}).fits(tolerance)
  )
  if likeness == :twins and clashes > 0 { return 0 }

  are_related =
    leader.letters.any(letter => grid.families[letter] == grid.families[other.letters[0]])
  saved - clashes * other.letters.size * if are_related { 1 } else { 2 }
}

// The spans widen, so that a chain of small differences can't add up to a large one.
fn Profile.absorb(edit self, other: Profile, tolerance: Tolerance) {
  @letters.extend(other.letters)
  for partner, span in other.spans {
    both = span.joined(@spans.get(partner) else Span {})
    if both.fits(tolerance) { @spans[partner] = both }
  }
}
