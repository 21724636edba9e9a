// Kerning by classes: what its rules mean, and how they expand into pairs again.
import ./classes { Classes, Party }
import ./pairs { Pair, Pairs, Side, Units, value_in }

// The pairs that a rule applies to.
pub data Scope { left: Party, right: Party }

pub data Kerning {
  left: Classes = Classes {},
  right: Classes = Classes {},
  rules: Map<Scope, Units> = Map(),
}

pub fn Kerning.classes(self, side: Side) -> read Classes {
  if side == :left { @left } else { @right }
}

pub fn only(pair: Pair) -> Scope {
  Scope { left: :letter(pair.left), right: :letter(pair.right) }
}

// The rule that decides a pair. As in a UFO, the most specific one wins, and between two that are
// half specific, the one that names the left letter does.
pub fn Kerning.deciding(self, pair: Pair) -> Scope? {
  exact = only(pair)
  if @rules.has(exact) { return exact }

  (left, right) = (@left.party_of(pair.left), @right.party_of(pair.right))
  row = Scope { left: exact.left, right }
  if @rules.has(row) { return row }
  column = Scope { left, right: exact.right }
  if @rules.has(column) { return column }
  block = Scope { left, right }
  if @rules.has(block) { block } else { none }
}

pub fn Kerning.value(self, pair: Pair) -> Units {
  scope = @deciding(pair) else return 0
  @rules[scope]
}

pub fn Kerning.add_exception(edit self, pair: Pair, value: Units) {
  claim @value(pair) == value
  claim every other: Pair { other == pair or @value(other) == (old self).value(other) }
  claim identical(@left, old @left) and identical(@right, old @right)

  @rules[only(pair)] = value
}

// An exception singles out a letter from its class.
pub fn Kerning.is_exception(self, scope: Scope) -> Bool {
  (scope.left is :letter(first) and @left.class_of.has(first))
    or (scope.right is :letter(second) and @right.class_of.has(second))
}

// What an exception's pairs would get from their classes alone.
pub fn Kerning.class_value(self, scope: Scope) -> Units {
  @rules.get(Scope { left: @left.widened(scope.left), right: @right.widened(scope.right) }) else 0
}

fn Kerning.covers(self, scope: Scope, pair: Pair) -> Bool {
  @left.covers(scope.left, pair.left) and @right.covers(scope.right, pair.right)
}

pub fn Kerning.pairs_in(self, scope: Scope) -> List<Pair> {
  claim every pair: Pair {
    if @covers(scope, pair) { result.has(pair) }
  }

  (lefts, rights) = (@left.members(scope.left), @right.members(scope.right))
  lefts.flat_map(left => rights.map(right => Pair { left, right }))
}

// Every pair that some rule applies to, with the value that it ends up with.
pub fn Kerning.expand(self) -> Pairs {
  claim every pair: Pair { value_in(result, pair) == @value(pair) }

  var reached = List<Pair>()
  for scope, _ in @rules {
    invariant every pair: Pair {
      if @deciding(pair) is some(rule) and not _rest.has(rule) { reached.has(pair) }
    }

    reached.append(@pairs_in(scope))
  }

  var pairs = Pairs()
  for at, pair in reached {
    invariant every done in reached[..at] { pairs.has(done) }
    invariant every done, value in pairs { value == @value(done) }

    pairs[pair] = @value(pair)
  }

  pairs
}
