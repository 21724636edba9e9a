// The stages, each of which is worked out from the one before it.
import ./rules/alphabet { Alphabet }
import ./rules/approval { Verdicts }
import ./rules/duplicates
import ./rules/names { unify }
import ./rules/oversights { find }
import ./rules/own_classes { Edit, Refusal }
import ./rules/pairs { Pair, Side, Units }
import ./rules/places { Places }
import ./rules/reading { read_list }
import ./rules/renaming { Renaming }
import ./rules/repertoire { Repertoire }
import ./rules/review
import ./rules/spelling
import ./session

// Each setting is taken out by itself, so that a change to one only repeats the stages after it.
live list = session.project.list
live kept_apart = session.project.kept_apart
live joined = session.project.joined
live policy = session.project.policy
live saved_clicks = session.project.choices
live coverage = session.project.coverage
live saved_verdicts = session.project.verdicts
live left_classes = session.project.left_classes
live right_classes = session.project.right_classes

pub live reading = read_list(@list)
pub live naming = unify(@reading.entries, @kept_apart, @joined)
pub live unknown_names = @naming.names.filter(name => spelling.text_of(name) is none)
pub live alphabet = Alphabet.of(@naming.names + @coverage.missing_with_plain(@naming.names))
pub live conflicts = duplicates.conflicts(@naming.entries)

live renaming = Renaming { alphabet: @alphabet, kept_apart: @kept_apart, joined: @joined }
live clicks = @renaming.clicks_now(@saved_clicks)
pub live verdicts = @renaming.verdicts_now(@saved_verdicts)

pub live settled = duplicates.settle(@naming.entries, @policy, @clicks)
pub live oversights = find(@settled, @alphabet, @verdicts)
pub live open_oversights = @oversights.filter(it => review.standing(it, @verdicts) == :open)
pub live fixes = @oversights.flat_map(it => it.fixes)

pub fn choose(pair: Pair, value: Units) {
  var changed = copy @saved_clicks
  @renaming.click(edit changed, pair, value)
  session.change((edit it) => it.choices = changed)
}

pub fn change_verdicts(make_change: fn(edit Verdicts)) {
  var changed = copy @saved_verdicts
  @renaming.change_verdicts(edit changed, make_change)
  session.change((edit it) => it.verdicts = changed)
}

live font = Repertoire(@naming, @renaming, @coverage)
pub live left_places = @left_classes.places(@font)
pub live right_places = @right_classes.places(@font)

pub fn places(side: Side) -> Places {
  if side == :left { @left_places } else { @right_places }
}

// Returns the reason if the edit is refused.
pub fn edit_classes(side: Side, change: Edit) -> Text? {
  var changed = copy session.project
  changed.edit_classes(side, change, @font) catch refusal { return refusal.reason }
  session.change((edit it) => it = copy changed)
  none
}

// Returns how many classes were read.
pub fn paste_classes(file: Str) -> Int fails Refusal {
  var changed = copy session.project
  count = changed.paste_classes(file, @font)
  session.change((edit it) => it = copy changed)
  count
}
