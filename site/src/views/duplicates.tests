import test_tabs { css }
import ../helpers { go_to, open_with, paste_over }

with test_tabs

const kept = css(".tile[aria-pressed=true] b")

test "the policy settles each conflict that hasn't been settled by hand" {
  tab = open_with("A V -60\nTo -70\nA V -60\nT o -75\nAV -90\nP A -40\nP A -40")
  go_to(tab, "Duplicates")
  expect tab.texts(css(".tile small")) == ["line 1 and 1 more", "line 5", "line 2", "line 4"]
  expect tab.texts(css("tbody td:nth-child(2)")) == ["30", "5"]
  expect tab.has_text(css("aside"), "4 lines repeat an earlier pair.")
  expect tab.texts(kept) == ["−90", "−75"]

  tab.click("Keep −75 for T o")
  tab.type("Unless I choose, keep", "earliest")
  expect tab.texts(kept) == ["−60", "−75"]
  tab.click("Forget my choices")
  expect tab.texts(kept) == ["−60", "−70"]
}

test "a click outlasts an edit that gives its letter another name, and the latest click wins" {
  list = "Aacute V -60\nAacute V -70\nAacute V -80"
  longer = "{list}\nuni00C1 T -1\nuni00C1 W -2\nuni00C1 Y -3\nuni00C1 o -4"
  tab = open_with(list)
  go_to(tab, "Duplicates")
  tab.click("Keep −60 for Á V")
  paste_over(tab, longer)
  go_to(tab, "Duplicates")
  expect tab.texts(kept) == ["−60"]

  tab.click("Keep −70 for Á V")
  paste_over(tab, "{longer}\nAacute a -5\nAacute e -6")
  go_to(tab, "Duplicates")
  expect tab.texts(kept) == ["−70"]
}
