import test_tabs { css }
import ../helpers { figures, go_to, open_with }

with test_tabs

test "spellings are unified, and a glyph name can be kept apart" {
  tab = open_with("Scedilla V -10\nScedilla W -10\nuni015E V -20\nŞ Y -30\nS f_i 5")
  go_to(tab, "Names")
  expect tab.texts(css("td code")) == ["uni015E", "Scedilla", "Ş", "Scedilla"]
  expect tab.texts(css(".inventory span")) == ["S", "Ş", "V", "W", "Y", "f_i"]
  expect tab.texts(css(".inventory .accented")) == ["Ş"]
  expect tab.has_text(css("aside"), "1 name isn't known.")
  expect figures(tab)[1..3] == ["6 letters", "4 pairs"]

  tab.click("Keep uni015E apart")
  expect tab.texts(css("td code")) == ["uni015E", "uni015E", "Ş", "Scedilla"]
  expect figures(tab)[1..3] == ["7 letters", "5 pairs"]
  tab.click("Keep uni015E apart")
  expect figures(tab)[1..3] == ["6 letters", "4 pairs"]
}
