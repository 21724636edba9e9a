// An edit can change which name a letter takes, and its verdicts, its clicks and its place in a
// class then follow it. They stay saved under the name that they were given for, until they're
// changed.
import ./alphabet { Alphabet }
import ./apart { is_apart_across_edits }
import ./approval { Fix, Verdicts }
import ./glyph_list { Twins }
import ./pairs { Pair, Pairs, Units }

pub data Renaming { alphabet: Alphabet, kept_apart: Set<Text>, joined: Set<Twins> }

fn Renaming.is_apart(self, name: Str) -> Bool { is_apart_across_edits(name, @kept_apart, @joined) }

pub fn Renaming.name_now(self, name: Text) -> Text {
  now = @alphabet.name_of(name)
  if now == name or @is_apart(name) or @is_apart(now) { name } else { now }
}

fn Renaming.pair_now(self, pair: Pair) -> Pair {
  Pair { left: @name_now(pair.left), right: @name_now(pair.right) }
}

fn Renaming.fix_now(self, fix: Fix) -> Fix { Fix { ..fix, pair: @pair_now(fix.pair) } }

spec fn is_same_glyph(renaming: Renaming, earlier: Text, later: Text) -> Bool {
  earlier == later
    or (renaming.alphabet.name_of(earlier) == later
      and not renaming.is_apart(earlier)
      and not renaming.is_apart(later))
}

spec fn is_same_pair(renaming: Renaming, earlier: Pair, later: Pair) -> Bool {
  is_same_glyph(renaming, earlier.left, later.left)
    and is_same_glyph(renaming, earlier.right, later.right)
}

// The verdicts that count, given those that are saved.
pub fn Renaming.verdicts_now(self, saved: Verdicts) -> Verdicts {
  claim every fix, verdict in saved { result.get(fix) == verdict }

  // Each one was given for the very same change to the same two glyphs.
  claim every fix, verdict in result {
    any given, it in saved {
      it == verdict
        and Fix { ..given, pair: fix.pair } == fix
        and is_same_pair(self, given.pair, fix.pair)
    }
  }

  carry_over(saved, fix => @fix_now(fix))
}

// The clicks on duplicates that count, given those that are saved.
pub fn Renaming.clicks_now(self, saved: Pairs) -> Pairs {
  claim every pair, value in saved { result.get(pair) == value }

  // Each one was made on the same two glyphs, and never on one that's apart from them.
  claim every pair, value in result {
    any clicked, it in saved { it == value and is_same_pair(self, clicked, pair) }
  }

  carry_over(saved, pair => @pair_now(pair))
}

// Adds each entry under its present key too, unless that key has one of its own.
fn carry_over<K: Key + Copy, V: Copy>(saved: Map<K, V>, key_now: fn(K) -> K) -> Map<K, V> {
  var carried = saved
  for key, value in saved { _ = carried.get_or_insert(key_now(key), value) }

  carried
}

// A verdict that's changed or taken back replaces any that was given under another name.
pub fn Renaming.change_verdicts(self, edit saved: Verdicts, make_change: fn(edit Verdicts)) {
  before = @verdicts_now(saved)
  var after = copy before
  make_change(edit after)

  saved.retain((fix, _) => after.get(@fix_now(fix)) == before.get(@fix_now(fix)))
  for fix, verdict in after {
    if before.get(fix) != verdict { saved[fix] = verdict }
  }
}

// A click replaces any that was made on this pair under another name. Unlike a verdict, it's saved
// afresh even if its value already counted.
pub fn Renaming.click(self, edit saved: Pairs, pair: Pair, value: Units) {
  claim saved.get(pair) == value

  // It leaves every other glyph's clicks as they were, and makes none for it.
  claim every other: Pair {
    is_same_pair(self, other, pair) or saved.get(other) == (old saved).get(other)
  }

  saved.retain((other, _) => @pair_now(other) != pair)
  saved[pair] = value
}
