import test_tabs { BrowserTab, css, role }
import ../helpers { download, expect_exports, go_to, open_classes, open_with, small_font }

with test_tabs

test "at zero tolerance the flat export is the list itself" {
  tab = open_classes()
  go_to(tab, "Export")
  expect download(tab, "pairs.txt") == small_font.replace("Á", "Aacute") + "\n"
  expect tab.has_text(css(".loose-ends"), "Nothing has been done about 1 oversight.")
}

const with_zero = "A V -80\nAacute V 0\nA T -50\nAacute T -50"

test "pairs.txt keeps a written zero, so that it isn't a missing pair when it's pasted back" {
  tab = open_with(with_zero)
  go_to(tab, "Export")
  flat = download(tab, "pairs.txt")
  expect flat == "A T -50\nA V -80\nAacute T -50\nAacute V 0\n"
  go_to(tab, "List")
  tab.click("Clear")
  tab.paste("Kerning pairs", flat)
  go_to(tab, "Oversights")
  expect tab.is_disabled("No likely ones are left")
}

test "pairs.txt has a written zero's accepted value, and not a pair that was accepted at zero" {
  tab = open_with("{with_zero}\nAacute W -30")
  go_to(tab, "Oversights")
  tab.click("Change Á V from 0 to −80")
  tab.click("Change Á W from −30 to 0")
  go_to(tab, "Export")
  expect download(tab, "pairs.txt") == "A T -50\nA V -80\nAacute T -50\nAacute V -80\n"
}

test "the feature file follows the tolerance and the verdicts" {
  tab = open_classes()
  tab.click("Fix 1 pair")
  go_to(tab, "Export")
  tab.type("Tolerance", "3")
  expect download(tab, "kern.fea") == """
    @L_A = [A Aacute];
    @R_V = [V W];

    feature kern \{
      # Class pairs
      pos @L_A [T] -60;
      pos @L_A @R_V -77;
      pos @L_A [Y] -100;
      pos [L] @R_V -50;
    } kern;

    """
  expect tab.count(css(".loose-ends")) == 0

  tab.click(role(:button, "Undo"))
  tab.click(role(:button, "Undo"))
  go_to(tab, "Export")
  expect download(tab, "pairs.txt").contains("Aacute W -74\nAacute Y -120\n")
}

test "every export has the names, the clicked value, the accepted fix and the tolerance" {
  set_time_limit(2m)
  tab = open_with("{small_font}\nT o -70\nTo -90\nScedilla o -45\nuni015E o -20")
  go_to(tab, "Names")
  tab.click("Keep uni015E apart")
  go_to(tab, "Duplicates")
  tab.click("Keep −70 for T o")
  go_to(tab, "Oversights")
  tab.click("Change Á Y from −120 to −100")
  go_to(tab, "Export")
  tab.type("Tolerance", "3")
  expect_exports(tab, """
    A T -60
    A V -77
    A W -77
    A Y -100
    Aacute T -60
    Aacute V -77
    Aacute W -77
    Aacute Y -100
    L V -50
    L W -50
    T o -70
    Scedilla o -45
    uni015E o -20
    """)
}

test "the export says when it leaves out lines that couldn't be read" {
  tab = open_with("A V -80\nT o -7.5")
  go_to(tab, "Export")
  expect tab.has_text(css(".loose-ends"), "This leaves out 1 line that couldn't be read.")
  tab.click("See the list")
  expect tab.is_visible("1 line couldn't be read")
}

test "a change that's undone leaves the export at once, before the letters are regrouped" {
  tab = open_classes()
  tab.click("Fix 1 pair")
  go_to(tab, "Export")
  tab.click("pairs.txt")
  expect tab.has_text(css(".export"), "Aacute Y -100")
  tab.click(role(:button, "Undo"))
  expect tab.is_disabled("Download pairs.txt")
  expect tab.has_text(css(".export"), "Aacute Y -120")
}

fn merged(tab: BrowserTab) -> List<Text> {
  go_to(tab, "Export")
  tab.texts(css(".loose-ends .merged")).map(it => Text(it.cut_text(". If your font").0))
}

test "the export warns of a glyph name that was merged, until it's kept apart" {
  tab = open_with("L T -60\nLcedilla T -60\nLcommaaccent T -60\nLcommaaccent V -70\nĻ W -40")
  expect merged(tab) == ["1 glyph name was merged: Lcedilla into Lcommaaccent"]
  tab.click("See the names")
  tab.click("Keep Lcedilla apart")
  expect merged(tab) == [] and not tab.screen().contains("merged")
}

test "the export counts each merged name once, and names the first five, with no other warning" {
  tab = open_with("""
    Aacute Eacute 1
    Aacute Eacute 1
    Aacute Eacute 1
    uni00C9 /uni00C1 1
    uni00C1 U+00C9 1
    /Aacute É 1
    u00C9 u00C1 1
    u000C9 u000C1 1
    """)
  expect merged(tab) == [
    "6 glyph names were merged: uni00C9 into Eacute, uni00C1 into Aacute, u00C9 into Eacute, "
      + "u00C1 into Aacute, u000C9 into Eacute and 1 more",
  ]
  expect tab.count(css(".loose-ends p")) == 1
}

test "twins count as merged once they're joined" {
  tab = open_with("A Tcommaaccent -100\nA uni021A -100\nV Ț -20")
  expect merged(tab) == []
  go_to(tab, "Names")
  tab.click("Join Tcommaaccent and uni021A")
  expect merged(tab) == ["1 glyph name was merged: uni021A into Tcommaaccent"]
}

test "a long merged name fits a phone" {
  suffix = ".alternate".repeat(8)
  tab = open_with("Aacute{suffix} V -10\nuni00C1{suffix} V -10")
  tab.resize(390, 800)
  expect merged(tab).size == 1 and not tab.overflows_horizontally(css(".loose-ends"))
}
