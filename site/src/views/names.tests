import test_tabs { css, open_blank_tab, role }
import ../helpers { expect_exports, figures_for, go_to, open_with, paste_over }

with test_tabs

test "spellings are unified, and a glyph name can be kept apart" {
  tab = open_with("Scedilla V -10\nScedilla W -10\nuni015E V -20\nŞ Y -30\nS f_i 5")
  go_to(tab, "Names")
  expect tab.texts(css("td code")) == ["uni015E", "Scedilla", "Ş", "Scedilla"]
  expect tab.texts(css(".inventory span")) == ["S", "Ş", "V", "W", "Y", "f_i"]
  expect tab.texts(css(".inventory .accented")) == ["Ş"]
  expect tab.has_text(css("aside"), "1 name isn't known.")
  expect figures_for(tab, ["Names", "Duplicates"]) == ["6 letters", "4 pairs"]

  tab.click("Keep uni015E apart")
  expect tab.texts(css("td code")) == ["uni015E", "uni015E", "Ş", "Scedilla"]
  expect figures_for(tab, ["Names", "Duplicates"]) == ["7 letters", "5 pairs"]
  tab.click("Keep uni015E apart")
  expect figures_for(tab, ["Names", "Duplicates"]) == ["6 letters", "4 pairs"]
}

test "two names stay apart when an edit makes the rarer one the commoner" {
  list = "Scedilla V -10\nScedilla W -10\nuni015E V -20"
  tab = open_with(list)
  go_to(tab, "Names")
  tab.click("Keep uni015E apart")
  longer = "{list}\nuni015E W -30\nuni015E Y -40"
  paste_over(tab, longer)
  expect_exports(tab, longer)
  go_to(tab, "Names")
  expect tab.is_checked("Keep uni015E apart")
}

const dejavu = "A T -159\nA Tcommaaccent -159\nA uni021A -159"

test "Tcommaaccent and uni021A each keep their pairs" {
  tab = open_with(dejavu)
  go_to(tab, "Names")
  expect figures_for(tab, ["Names", "Duplicates"]) == ["4 letters", "3 pairs"]
  expect tab.texts(css("td code")) == ["Tcommaaccent", "Tcommaaccent", "uni021A", "uni021A"]
  expect tab.is_checked("Keep Tcommaaccent apart") and tab.is_checked("Keep uni021A apart")
  expect tab.has_text(css(".twins"), "They're kept apart.")
  expect_exports(tab, dejavu)
}

test "twins can be joined, and that's undone like any other change" {
  tab = open_with(dejavu)
  go_to(tab, "Names")
  tab.click(each("Join Tcommaaccent and uni021A", "Keep Tcommaaccent apart", "Keep uni021A apart"))
  expect figures_for(tab, ["Names", "Duplicates"]) == ["3 letters", "2 pairs"]
  expect tab.has_text(css(".twins"), "You've joined them, so only Tcommaaccent is exported.")
  expect_exports(tab, "A T -159\nA Tcommaaccent -159")
  tab.click(role(:button, "Undo"))
  expect figures_for(tab, ["Names", "Duplicates"]) == ["4 letters", "3 pairs"]
  expect_exports(tab, dejavu)
}

test "joined twins stay joined after a reload, until they're kept apart again" {
  tab = open_with(dejavu)
  go_to(tab, "Names")
  tab.click("Keep uni021A apart")
  tab.reload()
  go_to(tab, "Names")
  expect figures_for(tab, ["Names", "Duplicates"]) == ["3 letters", "2 pairs"]
    and not tab.is_checked("Keep uni021A apart")
  tab.click(each("Separate Tcommaaccent and uni021A", "Keep uni021A apart"))
  expect figures_for(tab, ["Names", "Duplicates"]) == ["4 letters", "3 pairs"]
}

test "twins with different values aren't duplicates, and Ț goes with uni021A" {
  list = "A Tcommaaccent -100\nA uni021A -159\nV Ț -20\nA tcommaaccent -30\nA uni021B -36"
  tab = open_with(list)
  go_to(tab, "Duplicates")
  expect figures_for(tab, ["Names", "Duplicates"]) == ["6 letters", "5 pairs"]
  expect tab.is_visible("No pair is listed with two different values.")
  expect_exports(tab, list.replace("Ț", "uni021A"))
}

test "a list with only one twin has its names unified as usual" {
  tab = open_with("A Tcommaaccent -100\nV Ț -20\nV Aacute -5\nV uni00C1 -6")
  go_to(tab, "Names")
  expect tab.count(css(".twins")) == 0
  expect_exports(tab, "A Tcommaaccent -100\nV Tcommaaccent -20\nV Aacute -6")
}

test "a project that was saved before twins could be joined opens with its decisions" {
  tab = open_blank_tab()
  tab.store(
    :local,
    "kerning",
    `{"list":"A Tcommaaccent -159\nA uni021A -150\nA V -80\nA V -90\nÁ V -60","emptied_list":"",`
      + `"kept_apart":["uni021A"],"policy":"latest","choices":[[{"left":"A","right":"V"},-80]],`
      + `"coverage":"listed","verdicts":[[{"pair":{"left":"Aacute","right":"V"},"from":-60,"to":-80},`
      + `"accepted"]],"tolerance":0,"units_per_em":1000}`,
  )
  tab.visit("/")
  expect_exports(tab, "A Tcommaaccent -159\nA uni021A -150\nA V -80\nAacute V -80")

  // Having kept uni021A apart back then doesn't stop her from joining it now.
  go_to(tab, "Names")
  tab.click("Keep uni021A apart")
  expect_exports(tab, "A Tcommaaccent -150\nA V -80\nAacute V -80")
}
