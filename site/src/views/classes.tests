import test_tabs { BrowserTab, css, wait }
import ../helpers { figure_for, go_to, open_classes, open_with, paste_over, rows }

with test_tabs

fn summary(tab: BrowserTab) -> List<Text> { tab.texts(css(".savings p, .fidelity p")) }

test "at zero tolerance the page lists the classes, their adjustments and the exceptions" {
  tab = open_classes()
  expect summary(tab)[..3] == [
    "11 pairs → 7 rules",
    "1 class, 6 adjustments and 1 exception",
    "Every pair comes back exactly.",
  ]
  expect figure_for(tab, "Classes") == "7 rules"
  expect tab.texts(css("[data-side=left] code, [data-side=left] .inventory span"))
    == ["@L_A", "A", "Á"]
  expect tab.is_visible("No two letters behave alike on this side.")

  tab.click("Adjustments")
  expect rows(tab)
    == ["@L_A T −60 2", "@L_A V −80 2", "@L_A W −74 2", "@L_A Y −100 2", "L V −50 1", "L W −50 1"]
  tab.click("Exceptions")
  expect rows(tab) == ["Aacute Y −120 −100 1"]
  tab.click("Moved pairs")
  expect tab.is_visible("No pair moves at this tolerance.")
}

test "the slider trades small differences for fewer rules" {
  tab = open_classes()
  tab.type("Tolerance", "2")
  expect summary(tab)[0] == "11 pairs → 7 rules"
  tab.type("Tolerance", "3")
  expect summary(tab)[..3] == [
    "11 pairs → 5 rules",
    "2 classes, 4 adjustments and 1 exception",
    "4 pairs move, by at most 3 units.",
  ]
  expect tab.attribute(css(".rule-counts .chosen"), "data-tip") == "± 3: 5 rules"
  expect tab.attribute(css(".rule-counts .chosen"), "style") == "height: 71%;"
  tab.click("Moved pairs")
  expect rows(tab).sorted()
    == ["A V −80 −77 3", "A W −74 −77 3", "Aacute V −80 −77 3", "Aacute W −74 −77 3"]

  tab.type("Tolerance", "0")
  expect summary(tab)[2] == "Every pair comes back exactly."
}

test "accepting an oversight does away with its exception" {
  tab = open_classes()
  go_to(tab, "Oversights")
  tab.click("Accept 1 likely oversight")
  go_to(tab, "Classes")
  expect summary(tab) == [
    "11 pairs → 6 rules",
    "1 class, 6 adjustments and 0 exceptions",
    "Every pair comes back exactly.",
    "Pairs with no adjustment still have none.",
    "That's after your 1 approved change.",
  ]
}

test "the page says when the tolerance adjusts a pair that had none" {
  tab = open_with("V a -90\nW a -90\nV o -8\nV e -60\nW e -60")
  go_to(tab, "Classes")
  tab.type("Tolerance", "4")
  expect summary(tab)[2..] == ["2 pairs move, by at most 4 units.", "1 of them had no adjustment."]
}

test "with no pairs there's nothing to condense" {
  tab = open_classes()
  paste_over(tab, "not a pair")
  go_to(tab, "Classes")
  expect tab.is_visible("There are no pairs to condense yet.")
}

test "the furthest move is reported, and a letter's rules can be searched for" {
  tab = open_with("V a -90\nV o -82\nW a -90\nW o -87\nT y -20")
  go_to(tab, "Classes")
  tab.type("Tolerance", "4")
  expect summary(tab)[2] == "4 pairs move, by at most 4 units."
  tab.click("Adjustments")
  expect rows(tab) == ["T y −20 1", "@L_V @R_a −86 4"]
  tab.type("Search", "W")
  wait(1s)
  expect rows(tab) == ["@L_V @R_a −86 4"]
  expect tab.attribute(css("td .letterform", text: "a"), "style") == "margin-left: -0.086em;"
}
