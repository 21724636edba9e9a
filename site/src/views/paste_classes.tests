import test_tabs { BrowserTab, css, open_tab, role }
import ../helpers {
  download, edit_to, expect_exports, exported_classes, figure_for, go_to, listed_classes, open_with,
}

with test_tabs

fn paste(tab: BrowserTab, file: Str) {
  go_to(tab, "Classes")
  tab.click("Paste classes")
  tab.paste("Classes to read", file)
  tab.click("Replace my classes")
}

const small_list = "O V -30\nOacute V -30\nT o -70"

test "pasted letters wait for their pairs, and a letter in two classes refuses the whole text" {
  set_time_limit(2m)
  tab = open_with(small_list)
  paste(tab, "@L_round = [O Ó Q];\n@R_flat = [m n];")
  expect tab.is_visible("Read 2 classes.")
  expect tab.texts(css(".waiting")) == ["Q waiting", "m waiting", "n waiting"]
  expect exported_classes(tab) == ["@L_round O Oacute"]

  edit_to(tab, "{small_list}\nQ V -10")
  expect exported_classes(tab) == ["@L_round O Oacute Q"]
  expect_exports(tab, "{small_list}\nQ V -10")

  paste(tab, "@L_a = [Oacute];\n@L_b = [uni00D3];")
  expect tab.texts(css(".refusal")) == ["Nothing was changed. Oacute is in both @L_a and @L_b."]
  tab.click("Cancel")
  expect exported_classes(tab) == ["@L_round O Oacute Q"]
}

test "the example's classes at one tolerance can be made mine at another, in one step" {
  set_time_limit(5m)
  tab = open_tab("/")
  go_to(tab, "Export")
  tab.type("Tolerance", "20")
  (classes, file) = (exported_classes(tab), download(tab, each("kern.fea", "groups.plist")))
  tab.type("Tolerance", "0")
  pairs = download(tab, "pairs.txt")

  paste(tab, file)
  expect tab.is_visible("Read {classes.size} classes.")
  expect exported_classes(tab).filter(it => classes.has(it)) == classes
  expect download(tab, "pairs.txt") == pairs
  expect listed_classes(tab).count("Mine") == classes.size

  tab.click(role(:button, "Undo"))
  expect listed_classes(tab).count("Mine") == 0 and figure_for(tab, "Classes") == "407 rules"
}

test "an opened file replaces my classes and left-out letters on both sides, unless it isn't text" {
  tab = open_with(small_list)
  paste(tab, "@L_round = [O Ó]; @R_V = [V];")
  tab.click("Edit @L_round")
  tab.click("Remove: O")
  tab.click("Done")
  expect tab.count(css(".left-out")) == 1

  tab.click("Paste classes")
  tab.click("Open a file")
  expect tab.count(css(".refusal")) == 0
  tab.add_file("font.otf", "font/otf", [0xff, 0xfe, 0xff])
  tab.type(css("dialog [type=file]"), "font.otf")
  expect tab.has_text(css(".refusal"), "font.otf isn't a feature file")
  tab.add_file("bold.fea", "text/plain", "@L_top = [T];\npos @L_top o -90;".bytes)
  tab.type(css("dialog [type=file]"), "bold.fea")
  expect tab.is_visible("Read 1 class.") and tab.count(css(".left-out")) == 0

  tab.reload()
  expect exported_classes(tab) == ["@L_top T", "@L_O O Oacute"]
  expect_exports(tab, small_list)
}
