import test_tabs { BrowserTab, css, open_tab, role, wait }
import ../helpers {
  download, edit_to, exported_classes, go_to, listed_classes, make_class, open_with,
}

with test_tabs

fn open_editor(tab: BrowserTab, class: Str) {
  go_to(tab, "Classes")
  tab.click("Edit {class}")
}

fn add(tab: BrowserTab, letters: Str) {
  tab.type("Add letters", letters)
  tab.press("enter")
}

fn refusal(tab: BrowserTab) -> Text { tab.texts(css(".refusal")).join(" ") }

const periods = "Z period -40\no period -40\noacute period -40"

test "a letter that I take out has no class until I release it" {
  set_time_limit(2m)
  tab = open_with(periods)
  open_editor(tab, "@L_Z")
  tab.click("Remove: Z")
  tab.type("Name", "o")
  tab.click("Rename")
  tab.click("Done")
  edit_to(tab, "{periods}\nZcaron period -40")
  for tolerance in ["0", "20"] {
    go_to(tab, "Classes")
    tab.type("Tolerance", tolerance)
    expect tab.texts(css("[data-side=left] .left-out :is(h4, .inventory)")) == ["Left out", "Z"]
    expect exported_classes(tab) == ["@L_o o oacute"]
  }

  go_to(tab, "Classes")
  tab.click("Release Z on the left")
  expect tab.count(css(".left-out")) == 0
  expect exported_classes(tab) == ["@L_o o oacute", "@L_Z Z Zcaron"]
}

const apexes = "A V -80\nAacute V -80\nL V -60"

test "my names come first, and a bad or taken one is refused with the reason" {
  set_time_limit(2m)
  tab = open_with(apexes)
  make_class(tab, "left", "A", "L")
  expect exported_classes(tab) == ["@L_A L", "@L_A_2 A Aacute"]

  make_class(tab, "left", "A", "Aacute")
  expect refusal(tab) == "You already have a class named A on this side."
  tab.type("Name", "my class")
  tab.click("Make the class")
  expect refusal(tab).starts_with("“my class” can't be a class's name.")
  tab.click("Cancel")

  open_editor(tab, "@L_A")
  add(tab, "Á")
  tab.click("Done")
  expect exported_classes(tab) == ["@L_A Aacute L"]
  expect download(tab, "pairs.txt") == "A V -80\nAacute V -80\nL V -60\n"
  make_class(tab, "right", "A", "V")
  expect exported_classes(tab) == ["@L_A Aacute L", "@R_A V"]
}

test "a found class can be kept and released, and each edit is one step of Undo" {
  set_time_limit(2m)
  tab = open_with(apexes)
  var seen = [listed_classes(tab)].list()
  for step in ["Keep as mine", "Remove: Aacute", "Release the class"] {
    open_editor(tab, "@L_A")
    tab.click(step)
    if tab.is_visible("Done") { tab.click("Done") }
    seen.push(listed_classes(tab))
  }

  expect seen
    == ["@L_A | A | Á", "@L_A | Mine · 0 exceptions | A | Á", "@L_A | Mine · 0 exceptions | A", ""]
  for before in seen[..3].reversed() {
    tab.click(role(:button, "Undo"))
    expect listed_classes(tab) == before
  }
}

test "a refused edit leaves a found class as it was, and punctuation can be typed" {
  tab = open_with("{apexes}\ncomma semicolon -5")
  open_editor(tab, "@L_A")
  add(tab, "L ÀÂ")
  expect refusal(tab).starts_with("“ÀÂ” isn't one letter")
  tab.type("Name", "a b")
  tab.click("Done")
  expect refusal(tab).starts_with("“a b”") and tab.count(css(".mine")) == 0

  add(tab, ", ;")
  tab.type("Name", "apex")
  tab.click("Done")
  expect exported_classes(tab) == ["@L_apex A Aacute comma semicolon"]
}

test "Done takes the letters and the name that were typed, and letters count only once" {
  tab = open_with(apexes)
  open_editor(tab, "@L_A")
  add(tab, "V")
  tab.click("Remove: V")
  tab.click("Done")
  expect exported_classes(tab) == ["@L_A A Aacute"]

  open_editor(tab, "@L_A")
  tab.type("Add letters", "L")
  tab.type("Name", "apex")
  tab.click("Done")
  expect exported_classes(tab) == ["@L_apex A Aacute L"]
}

test "an editor whose class another tab took away doesn't come back with it" {
  first = open_with(apexes)
  open_editor(first, "@L_A")
  second = open_tab("/")
  make_class(second, "left", "apex", "A Á")
  expect first.count(css("dialog")) == 0
  second.click(role(:button, "Undo"))
  wait(1s)
  expect first.is_visible("@L_A") and first.count(css("dialog")) == 0
}

test "the editor closes when my class goes, and doesn't turn to the found one of that name" {
  tab = open_with(apexes)
  make_class(tab, "left", "A", "L")
  open_editor(tab, "@L_A")
  tab.click("Remove: L")
  expect tab.count(css("dialog")) == 0 and listed_classes(tab) == "@L_A | A | Á"
}

test "a class can be made, edited and released by the keyboard" {
  tab = open_with(apexes)
  go_to(tab, "Classes")
  tab.press_in("New class on the left", "enter")
  for key in ["x", "tab", "L", "enter"] { tab.press(key) }
  expect tab.is_focused("New class on the left")

  // Backspace takes out the last letter.
  tab.press_in("Edit @L_x", "enter")
  expect tab.is_focused("Name")
  for key in ["end", "y", "enter", "tab", "tab", "A", "enter", "backspace", "escape"] {
    tab.press(key)
  }

  wait(1s)
  expect tab.texts(css(".class-list :is(code, .inventory)")) == ["L", "@L_xy", "A"]
  expect tab.is_focused("Edit @L_xy")
  tab.press("enter")
  tab.press_in("Release the class", "enter")
  wait(1s)
  expect tab.count(css(".mine")) == 0 and tab.is_focused(css("[data-side=left]"))
  tab.press_in("Release L on the left", "enter")
  expect tab.count(css(".left-out")) == 0 and tab.is_focused(css("[data-side=left]"))
}

test "long names fit a phone, in the editor and out of it" {
  long = "alternate".repeat(8)
  tab = open_with(apexes)
  tab.resize(390, 800)
  make_class(tab, "left", long, "A {long} {long}.sc")
  open_editor(tab, "@L_{long}")
  tab.click("Remove: {long}")
  expect not tab.overflows_horizontally(css("dialog"))
  tab.click("Done")
  expect not tab.overflows_horizontally(css("html"))
}
