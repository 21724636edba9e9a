// An edit can change which name a letter takes, and its verdicts and clicks then follow it. They
// stay saved under the name that they were given for, until they're changed.
import ./alphabet { Alphabet }
import ./approval { Fix, Verdicts }
import ./glyph_list { Twins }
import ./pairs { Pair }

pub data Renaming { alphabet: read Alphabet, kept_apart: read Set<Text>, joined: read Set<Twins> }

// Such a name may be a glyph of its own, so what's approved for it isn't approved for another.
fn Renaming.is_apart(self, name: Str) -> Bool {
  @kept_apart.has(name)
    or Twins.all.any(it => (name == it.named or name == it.coded) and not @joined.has(it))
}

pub fn Renaming.name_now(self, name: Text) -> Text {
  now = @alphabet.name_of(name)
  if now == name or @is_apart(name) or @is_apart(now) { name } else { now }
}

pub fn Renaming.pair_now(self, pair: Pair) -> Pair {
  Pair { left: @name_now(pair.left), right: @name_now(pair.right) }
}

fn Renaming.fix_now(self, fix: Fix) -> Fix { Fix { ..fix, pair: @pair_now(fix.pair) } }

spec fn is_same_glyph(renaming: Renaming, earlier: Text, later: Text) -> Bool {
  earlier == later
    or (renaming.alphabet.name_of(earlier) == later
      and not renaming.is_apart(earlier)
      and not renaming.is_apart(later))
}

pub spec fn is_same_pair(renaming: Renaming, earlier: Pair, later: Pair) -> Bool {
  is_same_glyph(renaming, earlier.left, later.left)
    and is_same_glyph(renaming, earlier.right, later.right)
}

// The verdicts that count, given those that are saved.
pub fn Renaming.carry_over(self, saved: Verdicts) -> Verdicts {
  claim every fix, verdict in saved { result.get(fix) == verdict }

  // Each one was given for the very same change to the same two glyphs.
  claim every fix, verdict in result {
    any given, it in saved {
      it == verdict
        and Fix { ..given, pair: fix.pair } == fix
        and is_same_pair(self, given.pair, fix.pair)
    }
  }

  var carried = saved
  for fix, verdict in saved {
    now = @fix_now(fix)
    if not carried.has(now) { carried[now] = verdict }
  }

  carried
}

// A verdict that's changed or taken back replaces any that was given under another name.
pub fn Renaming.change(self, edit saved: Verdicts, make_change: fn(edit Verdicts)) {
  before = @carry_over(saved)
  var after = copy before
  make_change(edit after)

  saved.retain((fix, _) => after.get(@fix_now(fix)) == before.get(@fix_now(fix)))
  for fix, verdict in after {
    if before.get(fix) != verdict { saved[fix] = verdict }
  }
}
