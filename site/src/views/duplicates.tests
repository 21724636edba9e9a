import test_tabs { css }
import ../helpers { go_to, open_with }

with test_tabs

const kept = css(".tile[aria-pressed=true] b")

test "the policy settles each conflict that hasn't been settled by hand" {
  tab = open_with("A V -60\nTo -70\nA V -60\nT o -75\nAV -90\nP A -40\nP A -40")
  go_to(tab, "Duplicates")
  expect tab.texts(css(".tile small")) == ["line 1 and 1 more", "line 5", "line 2", "line 4"]
  expect tab.texts(css("tbody td:nth-child(2)")) == ["30", "5"]
  expect tab.has_text(css("aside"), "4 lines repeat an earlier pair.")
  expect tab.texts(kept) == ["−90", "−75"]

  tab.click("Keep −75 for T o")
  tab.type("Unless I choose, keep", "earliest")
  expect tab.texts(kept) == ["−60", "−75"]
  tab.click("Forget my choices")
  expect tab.texts(kept) == ["−60", "−70"]
}
