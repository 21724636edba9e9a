import test_tabs { BrowserTab, becomes_true, css }
import ../helpers { go_to, open_classes, open_with }

with test_tabs

fn gaps(tab: BrowserTab, line: Str) -> List<Text> { tab.texts(css("[aria-label='{line}'] small")) }

test "the proof sets text both ways, and marks what changed" {
  tab = open_classes()
  tab.type("Tolerance", "3")
  tab.type("Try some text", "ÁVAT LW")
  expect gaps(tab, "Your list") == ["−80", "−60", "−50"]
  expect gaps(tab, "Result") == ["−77", "−60", "−50"]
  expect tab.texts(css(".gap.changed")) == ["−77"]
}

test "a letter is found under the list's name for it, and is shifted by its share of the em" {
  tab = open_with("uni00C1 V -512")
  go_to(tab, "Classes")
  tab.type("Try some text", "ÁV")
  tab.type("Units per em", "2048")
  tab.press("enter")
  expect tab.attribute(css("[aria-label=Result] .letterform", text: "V"), "style")
    == "margin-left: -0.25em;"

  tab.type("Units per em", "0")
  tab.press("enter")
  expect tab.attribute(css("[aria-label=Result] .letterform", text: "V"), "style")
    == "margin-left: -0.25em;"
}

test "a file that isn't a font is turned down" {
  tab = open_classes()
  tab.add_file("notes.ttf", "font/ttf", "not a font".bytes)
  tab.type(css(".proof input[type=file]"), "notes.ttf")
  expect becomes_true(5s, () => tab.is_visible("notes.ttf couldn't be read as a font."))
}
