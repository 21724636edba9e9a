import test_tabs { BrowserTab, css }
import ../helpers { expect_exports, go_to, make_class, open_classes, open_with, paste_over }

with test_tabs

fn facts(tab: BrowserTab) -> Text { tab.texts(css(".facts > *")).join(" | ") }

// The rows are A and Á, at 8 each, and L, at 16. The columns are T, V, W, Y and o, at 20 each.
test "the map draws each pair where its row and column meet" {
  tab = open_classes()
  expect tab.texts(css(".row-bands text")) == ["A", "L"]
  expect tab.texts(css(".column-bands text")) == ["T", "V", "W", "Y", "o"]
  expect tab.count(css(".cells")) == 5 and tab.count(css(".cells.loose")) == 0
  expect tab.attribute(css(".cells[data-shade='-8']"), "d") == "M60 8h20v8h-20z"
  expect tab.attribute(css(".exception-marks"), "d") == "M70 12h0"
  expect tab.attribute(css(".oversight-marks"), "d") == "M70 12h0"
}

test "a band's line crosses the map, and its label is in the margin" {
  tab = open_classes()
  (row, column) = (".row-bands :nth-last-child", ".column-bands :nth-last-child")
  ends = ["x1", "y1", "x2", "y2"]
  expect ends.map(name => tab.attribute(css("{row}(2)"), name) else "") == ["0", "16", "100", "16"]
  expect ends.map(name => tab.attribute(css("{column}(2)"), name) else "")
    == ["80", "0", "80", "32"]
  expect ["x", "y"].map(name => tab.attribute(css("{row}(1)"), name) else "") == ["-15", "24"]
  expect ["x", "y"].map(name => tab.attribute(css("{column}(1)"), name) else "") == ["90", "-15"]
}

test "pointing shows a pair, and a click holds it" {
  tab = open_classes()
  tab.point_at(css(".drawing"), 41.0, 17.0)
  expect facts(tab) == "In your list | −50 | Result | −50 | Adjustment | L W"
  tab.pointer_down()
  tab.pointer_up()
  tab.point_at(css(".drawing"), 19.0, 31.0)
  expect facts(tab) == "In your list | not there | Result | 0"
  tab.hover(css("h1"))
  expect (tab.value("Left letter"), tab.value("Right letter")) == ("L", "W")
}

test "the inspector follows a pair through the tolerance" {
  tab = open_classes()
  tab.type("Tolerance", "3")
  tab.type("Right letter", "W")
  tab.press("enter")
  expect facts(tab)
    == "In your list | −74 | Result | −77 | Adjustment | @L_A @R_V | @L_A | A Á | @R_V | V W"
}

test "a letter is picked by typing it, and half a name is dropped on leaving the field" {
  tab = open_classes()
  tab.type("Left letter", "A")
  tab.press("enter")
  expect tab.value("Left letter") == "A"
  tab.type("Left letter", "Á")
  tab.press("enter")
  expect tab.value("Left letter") == "Aacute"
  tab.type("Left letter", "zz")
  tab.click(css("h1"))
  expect tab.value("Left letter") == "Aacute"
}

test "an oversight can be fixed from the map" {
  tab = open_classes()
  expect facts(tab)
    == "In your list | −120 | Suggested | −100 | Result | −120 | Exception | Aacute Y | @L_A | A Á"
  tab.click("Fix 1 pair")
  expect facts(tab)
    == "In your list | −120 | You approved | −100 | Result | −100 | Adjustment | @L_A Y | @L_A | A Á"
  expect tab.attribute(css(".oversight-marks"), "d") == ""
}

test "an oversight that's left as it is stays an exception" {
  tab = open_classes()
  tab.click("Leave as is")
  expect facts(tab) == "In your list | −120 | Result | −120 | Exception | Aacute Y | @L_A | A Á"
  expect tab.attribute(css(".oversight-marks"), "d") == ""
  expect tab.attribute(css(".exception-marks"), "d") == "M70 12h0"
}

// Á's two pairs get a verdict, and then the list gains a third that Á lacks.
fn reopened(verdict: Str) -> BrowserTab {
  list = "A T -60\nA V -80\nV A -70\nV Á -70"
  tab = open_with(list)
  go_to(tab, "Oversights")
  tab.click("{verdict} Á on the left: Forgotten")
  paste_over(tab, "{list}\nA W -50")
  go_to(tab, "Classes")
  tab
}

const with_third = "A T -60\nA V -80\nA W -50\nV A -70\nV Aacute -70"

test "leaving an oversight as it is keeps the fixes that were already accepted" {
  tab = reopened("Accept")
  tab.click("Leave as is")
  expect_exports(tab, "{with_third}\nAacute T -60\nAacute V -80")
}

test "fixing an oversight from the map leaves out the fixes that were rejected" {
  tab = reopened("Reject")
  tab.click("Fix 1 pair")
  expect_exports(tab, "{with_third}\nAacute W -50")
}

test "a fix that was rejected isn't suggested again when its oversight reopens" {
  tab = reopened("Reject")
  expect facts(tab) == "In your list | not there | Suggested | −50 | Result | 0"
  tab.type("Right letter", "T")
  tab.press("enter")
  expect facts(tab) == "In your list | not there | Result | 0" and not tab.is_visible("Fix 1 pair")
}

test "a forgotten letter is marked on its own side, and a loosened pair has its own color" {
  tab = open_with("A V -80\nV A -70\nV Á -70\nf ’ 30")
  go_to(tab, "Classes")
  expect tab.texts(css(".row-bands text")) == ["A", "Á", "V", "f"]
  expect tab.texts(css(".row-bands .suspect")) == ["Á"]
    and tab.count(css(".column-bands .suspect")) == 0
  expect tab.attribute(css(".oversight-marks"), "d") == "M30 24h0"
  expect tab.attribute(css(".cells.loose"), "d") == "M40 48h20v16h-20z"
}

test "my classes have marked bands, even with one letter or no rule" {
  tab = open_with("A V -80\nL V -60\nT o -70")
  make_class(tab, "left", "odd", "T A")
  make_class(tab, "right", "flat", "L Q")
  expect tab.texts(css(".row-bands text")) == ["A", "L"]
  expect tab.texts(css(".column-bands text")) == ["L", "V", "o"]
  expect tab.attribute(css(".row-bands .own"), "data-tip") == "@L_odd"
  expect tab.attribute(css(".column-bands .own"), "data-tip") == "@R_flat"

  tab.type("Right letter", "L")
  tab.press("enter")
  expect facts(tab)
    == "In your list | not there | Result | 0 | @L_odd Mine | A T | @R_flat Mine | L"
}
