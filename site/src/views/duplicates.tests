import test_tabs { css }
import ../helpers { edit_to, expect_exports, go_to, open_with, paste_over }

with test_tabs

const kept = css(".tile[aria-pressed=true] b")

test "the policy settles each conflict that hasn't been settled by hand" {
  tab = open_with("A V -60\nTo -70\nA V -60\nT o -75\nAV -90\nP A -40\nP A -40")
  go_to(tab, "Duplicates")
  expect tab.texts(css(".tile small")) == ["line 1 and 1 more", "line 5", "line 2", "line 4"]
  expect tab.texts(css("tbody td:nth-child(2)")) == ["30", "5"]
  expect tab.has_text(css("aside"), "4 lines repeat an earlier pair.")
  expect tab.texts(kept) == ["−90", "−75"]

  tab.click("Keep −75 for T o")
  tab.type("Unless I choose, keep", "earliest")
  expect tab.texts(kept) == ["−60", "−75"]
  tab.click("Forget my choices")
  expect tab.texts(kept) == ["−60", "−70"]
}

test "a click outlasts an edit that gives its letter another name, and the latest click wins" {
  list = "Aacute V -60\nAacute V -70\nAacute V -80"
  longer = "{list}\nuni00C1 T -1\nuni00C1 W -2\nuni00C1 Y -3\nuni00C1 o -4"
  tab = open_with(list)
  go_to(tab, "Duplicates")
  tab.click("Keep −60 for Á V")
  paste_over(tab, longer)
  go_to(tab, "Duplicates")
  expect tab.texts(kept) == ["−60"]

  tab.click("Keep −70 for Á V")
  paste_over(tab, "{longer}\nAacute a -5\nAacute e -6")
  go_to(tab, "Duplicates")
  expect tab.texts(kept) == ["−70"]
}

test "a click on one twin doesn't decide the other, once its own lines are deleted" {
  coded = "uni021A A -60\nuni021A A -80\nuni021A o -50\n"
  tab = open_with("{coded}Tcommaaccent A -60\nTcommaaccent A -90\n")
  go_to(tab, "Duplicates")
  tab.click("Keep −60 for Tcommaaccent A")
  edit_to(tab, coded)
  expect_exports(tab, "uni021A A -80\nuni021A o -50")
}

test "a click on a glyph that's kept apart doesn't decide another, once its own lines are deleted" {
  named = "Scedilla V -10\nScedilla V -20\nScedilla T -30\n"
  tab = open_with("{named}uni015E V -10\nuni015E V -40\n")
  go_to(tab, "Names")
  tab.click("Keep uni015E apart")
  go_to(tab, "Duplicates")
  tab.click("Keep −10 for uni015E V")
  edit_to(tab, named)
  expect_exports(tab, "Scedilla V -20\nScedilla T -30")
}
