// Pairs of letters, and the spacing that each pair is given.
import fields
import json { Json }

// An adjustment in font units. OpenType stores one in 16 bits.
pub type Units = Int where -32_768 <= it <= 32_767

pub type Side = left | right

pub fn Side.other(self) -> Side {
  if self == :left { :right } else { :left }
}

pub data Pair { left: Text, right: Text }
pub Pair is Json
pub Pair is fields.Fields

pub fn Pair.on(self, side: Side) -> Str {
  if side == :left { @left } else { @right }
}

pub fn Pair.with_letter(self, side: Side, letter: Str) -> Pair {
  if side == :left {
    Pair { left: letter, right: @right }
  } else {
    Pair { left: @left, right: letter }
  }
}

// Kerning with no classes in it.
pub type Pairs = Map<Pair, Units>

// A pair that isn't listed has no adjustment.
pub fn value_in(pairs: Pairs, pair: Pair) -> Units { pairs.get(pair) else 0 }

pub fn distance(a: Units, b: Units) -> Int {
  claim result == max(a - b, b - a)

  (a - b).abs()
}
