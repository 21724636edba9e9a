import test_tabs { css, role }
import ../helpers { download, expect_exports, go_to, open_classes, open_with, small_font }

with test_tabs

test "at zero tolerance the flat export is the list itself" {
  tab = open_classes()
  go_to(tab, "Export")
  expect download(tab, "pairs.txt") == small_font.replace("Á", "Aacute").replace("L o 0", "")
  expect tab.has_text(css(".loose-ends"), "Nothing has been done about 1 oversight.")
}

test "the feature file follows the tolerance and the verdicts" {
  tab = open_classes()
  tab.click("Fix 1 pair")
  go_to(tab, "Export")
  tab.type("Tolerance", "3")
  expect download(tab, "kern.fea") == """
    @L_A = [A Aacute];
    @R_V = [V W];

    feature kern \{
      # Class pairs
      pos @L_A [T] -60;
      pos @L_A @R_V -77;
      pos @L_A [Y] -100;
      pos [L] @R_V -50;
    } kern;

    """
  expect tab.count(css(".loose-ends")) == 0

  tab.click(role(:button, "Undo"))
  tab.click(role(:button, "Undo"))
  go_to(tab, "Export")
  expect download(tab, "pairs.txt").contains("Aacute W -74\nAacute Y -120\n")
}

test "every export has the names, the clicked value, the accepted fix and the tolerance" {
  set_time_limit(2m)
  tab = open_with("{small_font}\nT o -70\nTo -90\nScedilla o -45\nuni015E o -20")
  go_to(tab, "Names")
  tab.click("Keep uni015E apart")
  go_to(tab, "Duplicates")
  tab.click("Keep −70 for T o")
  go_to(tab, "Oversights")
  tab.click("Change Á Y from −120 to −100")
  go_to(tab, "Export")
  tab.type("Tolerance", "3")
  expect_exports(tab, """
    A T -60
    A V -77
    A W -77
    A Y -100
    Aacute T -60
    Aacute V -77
    Aacute W -77
    Aacute Y -100
    L V -50
    L W -50
    T o -70
    Scedilla o -45
    uni015E o -20
    """)
}

test "the export says when it leaves out lines that couldn't be read" {
  tab = open_with("A V -80\nT o -7.5")
  go_to(tab, "Export")
  expect tab.has_text(css(".loose-ends"), "This leaves out 1 line that couldn't be read.")
  tab.click("See the list")
  expect tab.is_visible("1 line couldn't be read")
}

test "a change that's undone leaves the export at once, before the letters are regrouped" {
  tab = open_classes()
  tab.click("Fix 1 pair")
  go_to(tab, "Export")
  tab.click("pairs.txt")
  expect tab.has_text(css(".export"), "Aacute Y -100")
  tab.click(role(:button, "Undo"))
  expect tab.is_disabled("Download pairs.txt")
  expect tab.has_text(css(".export"), "Aacute Y -120")
}
