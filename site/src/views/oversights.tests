import random
import test_tabs { BrowserTab, css, role, wait }
import ../helpers {
  edit_to, expect_exports, expect_pairs, figure_for, go_to, open_with, paste_over,
}

with test_tabs

// Á has no pairs on the left, Ý lost its minus sign, and ä was given room after T.
const list = """
  A T -60
  A V -80
  V A -70
  V Á -70
  Y a -90
  Ý a 90
  T a -85
  T ä -40
  Y ä -90
  Ý ä -90
  """

fn open_oversights() -> BrowserTab {
  tab = open_with(list)
  go_to(tab, "Oversights")
  tab
}

fn progress(tab: BrowserTab) -> List<Text> {
  tab.texts(css(".progress h3, .progress [role=status]"))
}

test "each oversight says what's wrong, and how its pairs would change" {
  tab = open_oversights()
  expect tab.texts(css(".oversight h3")) == ["Ý on the left", "Á on the left", "ä on the right"]
  expect tab.texts(css(".oversight .badge")) == ["Typing slip", "Forgotten", "Perhaps deliberate"]
  expect tab.is_visible("Á has no kerning on this side, so it lacks 2 pairs that A has.")
  expect tab.texts(css(".fix small")) == ["+90", "0", "0", "−40"]
  expect tab.texts(css(".fix b")) == ["→ −90", "→ −60", "→ −80", "→ −85"]
  expect figure_for(tab, "Oversights") == "3 to review"
}

test "a verdict is taken back by pressing it again" {
  tab = open_oversights()
  tab.click("Accept Á on the left: Forgotten")
  expect progress(tab) == ["1 of 3 reviewed", "You've approved changes to 2 pairs."]
  tab.click("Reject Á on the left: Forgotten")
  expect progress(tab) == ["1 of 3 reviewed", "You've approved changes to 0 pairs."]
  tab.click("Reject Á on the left: Forgotten")
  expect progress(tab) == ["0 of 3 reviewed", "You've approved changes to 0 pairs."]
}

test "one pair can be accepted by itself" {
  tab = open_oversights()
  tab.click("Change Á V from 0 to −80")
  expect tab.texts(css(".fix[aria-pressed=true] b")) == ["→ −80"]
  expect tab.is_visible("1 of 2 accepted") and figure_for(tab, "Oversights") == "2 to review"
}

test "accepting the likely ones leaves the rejected and the deliberate ones alone" {
  tab = open_oversights()
  tab.click("Reject Ý on the left: Typing slip")
  tab.click("Accept 1 likely oversight")
  expect tab.texts(css(".fix[aria-pressed=true] b")) == ["→ −60", "→ −80"]
  expect tab.is_disabled("No likely ones are left")
    and figure_for(tab, "Oversights") == "1 to review"
  tab.press("ctrl+z")
  expect progress(tab) == ["1 of 3 reviewed", "You've approved changes to 0 pairs."]
}

test "an approval lapses when the plain pair is edited" {
  tab = open_oversights()
  tab.click("Accept Á on the left: Forgotten")
  paste_over(tab, list.replace("A V -80", "A V -100"))
  go_to(tab, "Oversights")
  expect progress(tab) == ["0 of 3 reviewed", "You've approved changes to 1 pair."]
}

test "a zero that's written after a missing pair was accepted isn't overwritten" {
  pairs = "A T -60\nA V -80\nV A -70\nV Aacute -70"
  tab = open_with(pairs)
  go_to(tab, "Oversights")
  tab.click("Accept 1 likely oversight")
  paste_over(tab, "{pairs}\nAacute V 0")
  expect_exports(tab, "{pairs}\nAacute T -60")
  expect figure_for(tab, "Oversights") == "1 to review"
}

test "a written zero is changed once that's accepted, and stays so after a reload" {
  tab = open_with("A V -80\nÁ V 0")
  go_to(tab, "Oversights")
  tab.click("Change Á V from 0 to −80")
  tab.reload()
  expect_exports(tab, "A V -80\nAacute V -80")
}

test "verdicts outlast an edit that gives their letter another name, and can still be taken back" {
  pairs = "A V -80\nÁ V -60\nV A -70\nV Á -50"
  tab = open_with(pairs)
  go_to(tab, "Oversights")
  tab.click("Accept Á on the left: Inconsistent")
  tab.click("Reject Á on the right: Inconsistent")
  paste_over(tab, pairs.replace("V Á", "V uni00C1"))
  expect_exports(tab, "A V -80\nuni00C1 V -80\nV A -70\nV uni00C1 -50")

  go_to(tab, "Oversights")
  expect tab.is_disabled("No likely ones are left")
  tab.click("Accept Á on the left: Inconsistent")
  expect progress(tab) == ["1 of 2 reviewed", "You've approved changes to 0 pairs."]
}

test "a character set brings in letters that the list never mentions" {
  tab = open_with("F c -20")
  go_to(tab, "Oversights")
  expect tab.is_visible("Nothing looks forgotten or inconsistent.")
  tab.type("Accented letters in my font", "western")
  expect tab.texts(css(".oversight h3")) == ["ç on the right"]
}

test "a long oversight shows its largest changes until it's opened" {
  tab = open_with("A T -60\nA V -90\nA W -70\nA Y -80\nA O -10\nV A -5\nV Á -5")
  go_to(tab, "Oversights")
  expect tab.texts(css(".fix b")) == ["→ −90", "→ −80", "→ −70", "→ −60"]
  tab.click("Show all 5")
  expect tab.count(css(".fix")) == 5
}

test "a long list of oversights is shown a part at a time" {
  tab = open_with("AEIOUaeiou".chars.list().map(vowel => "{vowel} V -20").join("\n"))
  go_to(tab, "Oversights")
  tab.type("Accented letters in my font", "western")
  expect tab.count(css(".oversight")) == 30
  tab.click("Show more (18 left)")
  expect tab.count(css(".oversight")) == 48
}

test "each twin is compared with T, on a card that says which it is" {
  tab = open_with("A T -159\nA Tcommaaccent -100\nA uni021A -150")
  go_to(tab, "Oversights")
  expect tab.texts(css(".oversight h3")) == ["Tcommaaccent on the right", "Ț on the right"]
  tab.click("Change A Ț from −150 to −159")
  expect_exports(tab, "A T -159\nA Tcommaaccent -100\nA uni021A -159")
}

test "two glyphs that are kept apart have cards that say which is which" {
  tab = open_with("S V -10\nScedilla V -20\nScedilla W 0\nuni015E V -20")
  go_to(tab, "Names")
  tab.click("Keep uni015E apart")
  go_to(tab, "Oversights")
  expect tab.texts(css(".oversight h3")) == ["Ş on the left", "uni015E on the left"]
  tab.click("Change uni015E V from −20 to −10")
  expect_exports(tab, "S V -10\nScedilla V -20\nuni015E V -10")
}

test "a verdict doesn't pass to or from a glyph that's kept apart, when the other's line goes" {
  set_time_limit(2m)
  (accepted, remaining) = each(("uni015E", "Scedilla"), ("Ş", "uni015E"))
  tab = open_with("S V -10\nScedilla V -20\nuni015E V -20")
  go_to(tab, "Names")
  tab.click("Keep uni015E apart")
  go_to(tab, "Oversights")
  tab.click("Change {accepted} V from −20 to −10")
  edit_to(tab, "S V -10\n{remaining} V -20")
  expect_exports(tab, "S V -10\n{remaining} V -20")

  // The glyph that's left can still be given a verdict of its own.
  go_to(tab, "Oversights")
  tab.click("Accept 1 likely oversight")
  expect_exports(tab, "S V -10\n{remaining} V -10")
}

test "a verdict follows joined twins to the name that's left, and can be taken back there" {
  tab = open_with("T A -100\nTcommaaccent A -80\nuni021A A -80")
  go_to(tab, "Names")
  tab.click("Join Tcommaaccent and uni021A")
  go_to(tab, "Oversights")
  tab.click("Accept 1 likely oversight")
  edit_to(tab, "T A -100\nuni021A A -80")
  expect_exports(tab, "T A -100\nuni021A A -100")

  go_to(tab, "Oversights")
  tab.click("Accept Ț on the left: Inconsistent")
  expect_exports(tab, "T A -100\nuni021A A -80")
}

// The Cyrillic Ё and the Latin Ë look just the same.
test "the keyboard can bring up the glyph names of a fix" {
  tab = open_with("Е V -10\nЁ V -20")
  go_to(tab, "Oversights")
  tab.focus("Reject Ё on the left: Inconsistent")
  tab.press("tab")
  wait(1s)
  expect tab.texts(role(:tooltip)) == ["uni0401 V"]
}

test "a slip in the plain pair is suggested there, and isn't spread to the good pairs" {
  tab = open_with("A W -700\nÁ W -70\nÀ W -70\nÄ W -70")
  go_to(tab, "Oversights")
  expect tab.texts(css(".fix b")) == ["→ −70"]
  expect tab.texts(css(".oversight .badge")) == ["Plain pair may be the slip"]
  expect tab.is_disabled("No likely ones are left")
  tab.click("Change A W from −700 to −70")
  expect_exports(tab, "A W -70\nAacute W -70\nAgrave W -70\nAdieresis W -70")
}

test "accepting the likely ones leaves even a missing pair alone if its plain one is outnumbered" {
  pairs =
    "A W -700\nÁ W -70\nÀ W -70\nA V -80\nÁ V -80\nÀ V -80\nÂ V -80\nA T -60\nÁ T -60\nÀ T -60"
  tab = open_with(pairs)
  go_to(tab, "Oversights")
  expect tab.texts(css(".fix b")) == ["→ −70", "→ −70", "→ −60"]
  expect tab.is_visible("Change A W from −700 to −70")
    and tab.is_visible("Change Â W from 0 to −70")
  tab.click("Accept 1 likely oversight")
  expect_exports(
    tab,
    "{pairs}\nÂ T -60".replace("Á", "Aacute").replace("À", "Agrave").replace("Â", "Acircumflex"),
  )
}

test "on a tie the plain value is suggested, but it's for the designer to decide" {
  // A line that's repeated still counts as one pair.
  tab = open_with(
    each("A V 80\nÁ V -80", "A V 80\nA V 80\nÁ V -80", "A V 80\nÁ V -80\nAacute V -80")
  )
  go_to(tab, "Oversights")
  expect tab.count(css(".fix")) == 1 and tab.is_disabled("No likely ones are left")
  expect tab.has_text(css(".oversight"), "The plain pair may be the slip")
  tab.click("Change Á V from −80 to +80")
  expect_exports(tab, "A V 80\nAacute V 80")
}

test "a slip that the plain value outnumbers is likely" {
  tab = open_with("A V -80\nÀ V -80\nÁ V 80")
  go_to(tab, "Oversights")
  expect tab.texts(css(".oversight .badge")) == ["Typing slip"]
  tab.click("Accept 1 likely oversight")
  expect_exports(tab, "A V -80\nAgrave V -80\nAacute V -80")
}

test "a card says so if its pairs may be deliberate and their plain one may be the slip" {
  tab = open_with("T a -900\nT à -90\nT ä -40")
  go_to(tab, "Oversights")
  expect tab.texts(css(".oversight .badge")) == ["Plain value in doubt", "In doubt, or deliberate"]
  expect tab.texts(css(".oversight p")).all(it => it.contains("The plain pair may be the slip"))
}

test "an accent with no pairs on one side isn't tucked under the T until that card is accepted" {
  pairs = "T a -80\nTcaron a -80\nk a -20\na v -10\nadieresis v -10"
  tab = open_with(pairs)
  go_to(tab, "Oversights")
  expect tab.texts(css(".oversight h3")) == ["ä on the right", "ä on the right"]
  expect tab.texts(css(".oversight .badge")) == ["Forgotten", "Perhaps deliberate"]
  expect tab.texts(css(".fix b")) == ["→ −20", "→ −80", "→ −80"]
  tab.click("Accept 1 likely oversight")
  expect_exports(tab, "{pairs}\nk adieresis -20")

  go_to(tab, "Oversights")
  tab.click("Accept ä on the right: Perhaps deliberate")
  expect_exports(tab, "{pairs}\nk adieresis -20\nT adieresis -80\nTcaron adieresis -80")
}

test "a character set's accents aren't tucked under the T, but its capitals and loose pairs are likely" {
  tab = open_with("T a -80\nT A -60\nf a 10")
  go_to(tab, "Oversights")
  tab.type("Accented letters in my font", "western")
  tab.click("Accept 12 likely oversights")
  accents = ["", "grave", "acute", "circumflex", "tilde", "dieresis", "ring"]
  expect_exports(tab, "T a -80" + accents.map(it => "\nT A{it} -60\nf a{it} 10").join(""))
}

fn unchecked(tab: BrowserTab) -> List<Text> {
  go_to(tab, "Oversights")
  tab.texts(css(".unchecked")).map(it => Text(it.cut(',').0))
}

test "the stage says how many names it didn't check, if there are any" {
  tab = open_with("Alpha Tau -80\nAlpha Upsilon -70\nAlphatonos Tau -80\nA V -80")
  expect unchecked(tab) == ["4 names weren't checked"] and tab.count(css(".oversight")) == 0
  go_to(tab, "Names")
  expect tab.has_text(css("aside"), "4 names aren't known.")
  paste_over(tab, "A V -80")
  expect unchecked(tab) == [] and not tab.screen().contains("checked")
}

test "the stage says how many names it didn't check even when it has oversights" {
  tab = open_with("A V -80\nÁ V -60\nafii10023 V -10\n/afii10023 A -10")
  expect unchecked(tab) == ["1 name wasn't checked"] and tab.count(css(".oversight")) == 2
}

fn offered(tab: BrowserTab) -> List<Text> {
  go_to(tab, "Oversights")
  tab.texts(css(".fix[aria-pressed=false] b"))
}

test "a missing pair that copied a value loses it once that's corrected, and is offered the new one" {
  set_time_limit(2m)
  copied = "T o -90\nT odieresis -50\nTcaron o -90\nTcaron odieresis -50"
  tab = open_with("T o -90\nT ö -50\nŤ o -90\n")
  go_to(tab, "Oversights")
  tab.click("Accept 1 likely oversight")
  expect_pairs(tab, copied)

  go_to(tab, "Oversights")
  tab.click("Change T ö from −50 to −90")
  expect_exports(tab, "T o -90\nT odieresis -90\nTcaron o -90")
  expect figure_for(tab, "Oversights") == "1 to review" and offered(tab) == ["→ −90"]

  tab.click(role(:button, "Undo"))
  expect_pairs(tab, copied)
  tab.click(role(:button, "Redo"))
  go_to(tab, "Oversights")
  tab.click("Change Ť ö from 0 to −90")
  tab.reload()
  expect_exports(tab, copied.replace("-50", "-90"))
}

test "a corrected value isn't offered to another pair after its letter is respelled" {
  pairs = "T o -90\nT ö -50\nŤ o -90\n"
  tab = open_with(pairs)
  go_to(tab, "Oversights")
  tab.click("Change T ö from −50 to −90")
  edit_to(tab, pairs.replace("ö", "uni00F6"))
  expect offered(tab) == ["→ −90"] and tab.is_visible("Change Ť ö from 0 to −90")
  expect tab.attribute("Change T ö from −50 to −90", "aria-pressed") == "true"
  tab.click("Accept 1 likely oversight")
  expect_exports(tab, "T o -90\nT uni00F6 -90\nTcaron o -90\nTcaron uni00F6 -90")
}

test "taking a correction back restores the pair that copied the old value, with its verdict" {
  set_time_limit(2m)
  tab = open_with("T o -90\nT ö -50\nŤ o -90\n")
  go_to(tab, "Oversights")
  tab.click("Accept 1 likely oversight")
  tab.click("Accept ö on the right: Perhaps deliberate")
  expect_exports(tab, "T o -90\nT odieresis -90\nTcaron o -90")

  go_to(tab, "Oversights")
  tab.click("Accept ö on the right: Perhaps deliberate")
  expect tab.texts(css(".oversight[data-standing=accepted] h3")) == ["Ť on the left"]
  expect figure_for(tab, "Oversights") == "1 to review"
  expect_exports(tab, "T o -90\nT odieresis -50\nTcaron o -90\nTcaron odieresis -50")
}

const far_out = "A T -80\nAacute T 75\nA Tcaron -80\nAacute Tcaron -85\n"

test "a listed pair isn't likely to need a value that's undecided, and follows its correction" {
  set_time_limit(2m)
  tab = open_with(far_out)
  go_to(tab, "Oversights")
  expect tab.is_visible("No likely ones are left")
  expect_exports(tab, far_out)

  go_to(tab, "Oversights")
  tab.click("Change Á T from +75 to −80")
  expect_pairs(tab, far_out.replace("75", "-80"))
  expect offered(tab) == ["→ −80"]
  tab.click("Change Á Ť from −85 to −80")
  expect_exports(tab, far_out.replace("75", "-80").replace("-85", "-80"))
  expect figure_for(tab, "Oversights") == "none to review"
}

test "a card that depends on another pair names it, and is likely once that pair's value is kept" {
  tab = open_with(far_out)
  go_to(tab, "Oversights")
  expect tab.texts(css(".oversight .badge")) == ["Perhaps deliberate", "Depends on another pair"]
  expect tab.has_text(css(".oversight"), "But T is in question there too, so decide Á T first.")
  tab.click("Reject Á on the left: Perhaps deliberate")
  tab.click("Accept 1 likely oversight")
  expect_pairs(tab, far_out.replace("-85", "75"))

  go_to(tab, "Oversights")
  tab.click("Accept Á on the left: Perhaps deliberate")
  expect_pairs(tab, far_out.replace("75", "-80"))
}

test "a card for a left letter names the pair that it depends on too" {
  tab = open_with("A T -80\nA Ť 75\nÁ T -80\nÁ Ť -85\n")
  go_to(tab, "Oversights")
  expect tab.is_disabled("No likely ones are left")
  expect tab.is_visible("Accept Á on the left: Depends on another pair")
  expect tab.is_visible("Change Á Ť from −85 to +75")
  expect tab.is_visible(
    "Á is spaced differently from A in 1 pair. But A is in question there too, so decide A Ť first."
  )
}

// What the stage says of the accented letters that it didn't check, up to its advice.
fn without_plain(tab: BrowserTab) -> List<Text> {
  go_to(tab, "Oversights")
  tab.texts(css(".without-plain")).map(it => Text(it.cut_text(". ").0))
}

test "the stage names the accented letters whose plain one isn't listed, if there are any" {
  polish = "O V -40\nOacute V -40\nOacute.loclPLK V 40\n"
  tab = open_with(polish)
  expect without_plain(tab) == ["1 accented letter wasn't checked: Oacute.loclPLK"]
  expect tab.count(css(".oversight")) == 0 and unchecked(tab) == []

  edit_to(tab, "{polish}O.loclPLK V -40\n")
  expect without_plain(tab) == [] and tab.count(css(".oversight")) == 1

  edit_to(tab, "Aacute V -80\nAgrave V -80\nAdieresis V 80\n")
  expect without_plain(tab) == ["3 accented letters weren't checked: Aacute, Agrave, Adieresis"]

  edit_to(tab, "Alpha V -80\nuni1F08 V 80\nuni1F09 V -80\n")
  expect without_plain(tab) == ["2 accented letters weren't checked: uni1F08, uni1F09"]
  expect unchecked(tab) == ["1 name wasn't checked"]
}

test "the stage names the first five unchecked letters in order, each once however it's spelled" {
  tab = open_with("ü Ý -10\nV udieresis -10\nÉ V -10\nV Ç -10\nuni00DD ñ -10\nÁ à -10\nṼ V -10")
  expect without_plain(tab) == [
    "7 accented letters weren't checked: udieresis, uni00DD, Eacute, Ccedilla, ntilde and 2 more",
  ]
}

const plain_letters = "O O.loclPLK a.sc Alpha uni0391 afii10022 uni0415 L T ae"

const accented_letters =
  "Oacute Oacute.loclPLK aacute.sc uni1F08 uni0401 Lslash Tcommaaccent uni021A uni01FD"

test "in any list, an accented letter that's spaced like no other has a card, or is counted as unchecked" {
  set_time_limit(2m)
  tab = open_with("")
  var choices = random.new(1)
  for _ in 0..20 {
    plain = plain_letters.words().list().filter(_ => choices.below(2) == 0)
    accented = accented_letters.words().list().filter(_ => choices.below(2) == 0)
    var lines = ""
    for at, name in plain + accented { lines.add("{name} V {-21 - at}\n") }
    edit_to(tab, lines)
    counted =
      without_plain(tab).sum(note => note.cut(' ').0.to_int() else panic("it starts with a count"))
    expect tab.count(css(".oversight")) + counted == accented.size
  }
}
