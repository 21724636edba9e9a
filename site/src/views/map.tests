import test_tabs { BrowserTab, css }
import ../helpers { go_to, open_classes, open_with }

with test_tabs

fn facts(tab: BrowserTab) -> Text { tab.texts(css(".facts > *")).join(" | ") }

// The rows are A and Á, at 8 each, and L, at 16. The columns are T, V, W, Y and o, at 20 each.
test "the map draws each pair where its row and column meet" {
  tab = open_classes()
  expect tab.texts(css(".row-bands text")) == ["A", "L"]
  expect tab.texts(css(".column-bands text")) == ["T", "V", "W", "Y", "o"]
  expect tab.count(css(".cells")) == 5 and tab.count(css(".cells.loose")) == 0
  expect tab.attribute(css(".cells[data-shade='-8']"), "d") == "M60 8h20v8h-20z"
  expect tab.attribute(css(".exception-marks"), "d") == "M70 12h0"
  expect tab.attribute(css(".oversight-marks"), "d") == "M70 12h0"
}

test "pointing shows a pair, and a click holds it" {
  tab = open_classes()
  tab.point_at(css(".drawing"), 41.0, 17.0)
  expect facts(tab) == "In your list | −50 | Result | −50 | Adjustment | L W"
  tab.pointer_down()
  tab.pointer_up()
  tab.point_at(css(".drawing"), 19.0, 31.0)
  expect facts(tab) == "In your list | not there | Result | 0"
  tab.hover(css("h1"))
  expect (tab.value("Left letter"), tab.value("Right letter")) == ("L", "W")
}

test "the inspector follows a pair through the tolerance" {
  tab = open_classes()
  tab.type("Tolerance", "3")
  tab.type("Right letter", "W")
  tab.press("enter")
  expect facts(tab)
    == "In your list | −74 | Result | −77 | Adjustment | @L_A @R_V | @L_A | A Á | @R_V | V W"
}

test "a letter is picked by typing it, and half a name is dropped on leaving the field" {
  tab = open_classes()
  tab.type("Left letter", "A")
  tab.press("enter")
  expect tab.value("Left letter") == "A"
  tab.type("Left letter", "Á")
  tab.press("enter")
  expect tab.value("Left letter") == "Aacute"
  tab.type("Left letter", "zz")
  tab.click(css("h1"))
  expect tab.value("Left letter") == "Aacute"
}

test "an oversight can be fixed from the map" {
  tab = open_classes()
  expect facts(tab)
    == "In your list | −120 | Suggested | −100 | Result | −120 | Exception | Aacute Y | @L_A | A Á"
  tab.click("Fix 1 pair")
  expect facts(tab)
    == "In your list | −120 | You approved | −100 | Result | −100 | Adjustment | @L_A Y | @L_A | A Á"
  expect tab.attribute(css(".oversight-marks"), "d") == ""
}

test "an oversight that's left as it is stays an exception" {
  tab = open_classes()
  tab.click("Leave as is")
  expect facts(tab) == "In your list | −120 | Result | −120 | Exception | Aacute Y | @L_A | A Á"
  expect tab.attribute(css(".oversight-marks"), "d") == ""
  expect tab.attribute(css(".exception-marks"), "d") == "M70 12h0"
}

test "a forgotten letter is marked on its own side, and a loosened pair has its own color" {
  tab = open_with("A V -80\nV A -70\nV Á -70\nf ’ 30")
  go_to(tab, "Classes")
  expect tab.texts(css(".row-bands text")) == ["A", "Á", "V", "f"]
  expect tab.texts(css(".row-bands .suspect")) == ["Á"]
    and tab.count(css(".column-bands .suspect")) == 0
  expect tab.attribute(css(".oversight-marks"), "d") == "M30 24h0"
  expect tab.attribute(css(".cells.loose"), "d") == "M40 48h20v16h-20z"
}
