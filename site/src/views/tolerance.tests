import test_tabs { BrowserTab, css, open_blank_tab, role }
import ../helpers {
  download, expect_exports, figure_for, go_to, make_class, open_with, paste_over, rows,
}

with test_tabs

const three_pairs = "A V -73\nT o -48\nf parenright 22"

fn open_at_ten(list: Str) -> BrowserTab {
  tab = open_with(list)
  go_to(tab, "Classes")
  tab.type("Tolerance", "10")
  tab
}

fn movement(tab: BrowserTab) -> Text { tab.texts(css(".fidelity p"))[0] }

fn all_exports(tab: BrowserTab) -> List<Text> {
  ["kern.fea", "groups.plist", "kerning.plist", "pairs.txt"].map(name => download(tab, name))
}

test "every export is rounded, and the list isn't rewritten" {
  (choice, pairs, moved) = each(
    ("off", three_pairs, "Every pair comes back exactly."),
    ("fives", "A V -75\nT o -50\nf parenright 20", "3 pairs move, by at most 2 units."),
    ("tens", "A V -70\nT o -50\nf parenright 20", "3 pairs move, by at most 3 units."),
  )
  tab = open_at_ten(three_pairs)
  expect tab.texts(css(".round-to option")) == ["Off", "5", "10"]
  tab.type("Round to", choice)
  expect movement(tab) == moved
  expect_exports(tab, pairs)
  go_to(tab, "List")
  expect tab.value("Kerning pairs") == three_pairs
}

test "Round to starts at Off, and going back to that gives the same exports" {
  tab = open_at_ten("{three_pairs}\nAacute V -66")
  go_to(tab, "Export")
  expect tab.value("Round to") == "off"
  before = all_exports(tab)
  for choice in ["fives", "tens", "off"] { tab.type("Round to", choice) }
  expect all_exports(tab) == before
}

test "halfway goes away from zero, and a multiple stays where it is" {
  tab = open_at_ten("A V -75\nf parenright 25")
  tab.type("Round to", "tens")
  expect_exports(tab, "A V -80\nf parenright 30")
  tab.type("Round to", "fives")
  expect_exports(tab, "A V -75\nf parenright 25")
  expect movement(tab) == "Every pair comes back exactly."
}

test "a class's adjustment is rounded, and each of its pairs is listed as moved" {
  tab = open_at_ten("A V -78\nAacute V -78\nAgrave V -78")
  tab.type("Round to", "fives")
  tab.click("Adjustments")
  expect figure_for(tab, "Classes") == "1 rule" and rows(tab) == ["@L_A V −80 3"]
  tab.click("Moved pairs")
  expect rows(tab).sorted() == ["A V −78 −80 2", "Aacute V −78 −80 2", "Agrave V −78 −80 2"]
  go_to(tab, "Export")
  expect download(tab, "pairs.txt") == "A V -80\nAacute V -80\nAgrave V -80\n"
}

test "a class of mine is rounded, and so is its exception" {
  tab = open_at_ten("O V -31\nQ V -31\nD V -68")
  make_class(tab, "left", "round", "D O Q")
  tab.type("Round to", "tens")
  go_to(tab, "Classes")
  tab.click("Adjustments")
  expect figure_for(tab, "Classes") == "2 rules" and rows(tab) == ["@L_round V −30 3"]
  tab.click("Exceptions")
  expect rows(tab) == ["D V −70 −30 1"]
  expect_exports(tab, "O V -30\nQ V -30\nD V -70")
}

test "a fix is suggested and accepted unrounded, and is rounded in the result" {
  set_time_limit(2m)
  tab = open_at_ten("A V -78\nA T -122\nAacute T -122")
  tab.type("Round to", "tens")
  go_to(tab, "Oversights")
  tab.click("Change Á V from 0 to −78")
  expect_exports(tab, "A V -80\nAacute V -80\nA T -120\nAacute T -120")
  tab.type("Round to", "off")
  expect_exports(tab, "A V -78\nAacute V -78\nA T -122\nAacute T -122")
  expect tab.is_visible("That's after your 1 approved change.")
}

test "Round to is a step of Undo, and outlasts a reload and another font, but not Clear" {
  set_time_limit(2m)
  tab = open_at_ten(three_pairs)
  tab.type("Round to", "tens")
  tab.click(role(:button, "Undo"))
  expect tab.value("Round to") == "off" and tab.value("Tolerance") == "10"
  expect tab.texts(css(".facts dd"))[..2] == ["−73", "−73"]

  tab.type("Round to", "tens")
  tab.reload()
  expect_exports(tab, "A V -70\nT o -50\nf parenright 20")
  paste_over(tab, "L Y -87")
  expect_exports(tab, "L Y -90")
  expect tab.value("Round to") == "tens"

  go_to(tab, "List")
  tab.click("Clear")
  tab.paste("Kerning pairs", "L Y -87")
  go_to(tab, "Classes")
  expect tab.value("Round to") == "off"
}

test "a project that was saved before there was rounding opens with Off" {
  tab = open_blank_tab()
  tab.store(:local, "kerning", `{"list":"A V -73","tolerance":10}`)
  tab.visit("/")
  expect_exports(tab, "A V -73")
  expect tab.value("Round to") == "off" and tab.value("Tolerance") == "10"
}

test "the map and the proof text show the rounded value" {
  tab = open_at_ten("A V -74")
  tab.type("Try some text", "AV")
  expect tab.attribute(css(".cells"), "data-shade") == "-5"
  tab.type("Round to", "tens")
  expect tab.texts(css(".facts dd"))[..2] == ["−74", "−70"]
  expect tab.texts(css(".gap small")) == ["−74", "−70"]
  paste_over(tab, "A V -75")
  go_to(tab, "Classes")
  expect tab.attribute(css(".cells"), "data-shade") == "-6"
}

test "no pair is rounded beyond the tolerance, and the page says how many rules that leaves" {
  set_time_limit(2m)
  tab = open_with(three_pairs)
  go_to(tab, "Export")
  expect tab.count(css(".unrounded")) == 0
  tab.type("Round to", "tens")
  expect_exports(tab, three_pairs)
  expect movement(tab) == "Every pair comes back exactly."
  expect tab.has_text(css(".unrounded"), "3 rules aren't rounded")

  tab.type("Tolerance", "2")
  expect_exports(tab, "A V -73\nT o -50\nf parenright 20")
  expect tab.texts(css(".unrounded"))
    == ["1 rule isn't rounded, as that would move a pair beyond the tolerance."]
  tab.type("Tolerance", "3")
  expect tab.count(css(".unrounded")) == 0
}

test "Round to is beside the slider, even on a phone, and works by keyboard" {
  set_time_limit(2m)
  tab = open_at_ten(three_pairs)
  tab.resize(each(390, 1280), 800)
  (slider, choice) = (tab.bounding_box("Tolerance"), tab.bounding_box("Round to"))
  expect slider.x + slider.width < choice.x and not tab.overflows_horizontally(css("html"))
  tab.press_in("Tolerance", "tab")
  expect tab.is_focused("Round to")
  tab.press("down")
  expect movement(tab) == "3 pairs move, by at most 2 units."
  tab.press("ctrl+z")
  expect tab.value("Round to") == "off"
}
