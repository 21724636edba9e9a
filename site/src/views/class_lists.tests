import test_tabs { css, role, wait }
import ../helpers {
  download, edit_to, expect_exports, exported_classes, figure_for, go_to, listed_classes,
  make_class, open_with, rows,
}

with test_tabs

const round_list = "O V -30\nQ V -30\nD V -20\nO Y -40\nQ Y -40\nD Y -40"

test "a class of mine gets rules and exceptions, and is exported even with none" {
  set_time_limit(2m)
  tab = open_with(round_list)
  make_class(tab, "left", "round", "D O Q")
  expect listed_classes(tab) == "@L_round | Mine · 1 exception | D | O | Q"
  expect figure_for(tab, "Classes") == "3 rules"
  tab.click("Adjustments")
  expect rows(tab) == ["@L_round V −30 3", "@L_round Y −40 3"]
  expect tab.texts(css("td .specimen")) == ["D V", "D Y"]
  tab.click("Exceptions")
  expect rows(tab) == ["D V −20 −30 1"]
  expect exported_classes(tab) == ["@L_round D O Q"]
  expect_exports(tab, round_list)

  for (tolerance, count) in [("5", "2 rules"), ("40", "0 rules")] {
    tab.type("Tolerance", tolerance)
    expect figure_for(tab, "Classes") == count and exported_classes(tab) == ["@L_round D O Q"]
    expect tab.attribute(css(".rule-counts .chosen"), "data-tip") == "± {tolerance}: {count}"
  }
}

test "a class of mine gives no adjustment to a pair that had none" {
  list = "T e -70\nT o -70\nn V -10"
  tab = open_with(list)
  make_class(tab, "right", "round", "o e n")
  expect listed_classes(tab) == "@R_round | Mine · 1 exception | e | n | o"
  expect_exports(tab, list)
  expect download(tab, "pairs.txt") == list + "\n"
}

test "a class counts the exceptions that name its letters on its own side" {
  tab = open_with("A B -10\nA C -80\nA D -20\nB B -80\nB C -80\nB D -20\nC B -80\nC C -80\nC D -20")
  make_class(tab, "left", "first", "A B C")
  make_class(tab, "right", "second", "B C D")
  make_class(tab, "right", "other", "A")
  wait(1s)
  expect tab.texts(css(".class-list .own"))
    == ["Mine · 1 exception", "Mine · 0 exceptions", "Mine · 2 exceptions"]
}

test "my class is in the tables and the exports before the letters are regrouped" {
  tab = open_with(round_list)
  make_class(tab, "left", "L", "O")
  expect figure_for(tab, "Classes") == "grouping…" and tab.is_visible("@L_L")
  tab.click(css(".stage-title", text: "Export"))
  expect figure_for(tab, "Classes") == "grouping…" and tab.has_text(css(".export"), "@L_L = [O];")
}

test "a letter waits until the list or the character set has it" {
  set_time_limit(2m)
  tab = open_with("O V -30\nT o -70")
  make_class(tab, "left", "round", "O Q Ó")
  make_class(tab, "right", "e", "é")
  expect listed_classes(tab)
    == "@L_round | Mine · 0 exceptions | O | Q waiting | Oacute waiting | "
      + "@R_e | Mine · 0 exceptions | eacute waiting"
  expect exported_classes(tab) == ["@L_round O"]
    and figure_for(tab, "Oversights") == "none to review"

  go_to(tab, "Oversights")
  tab.type("Accented letters in my font", "western")
  expect exported_classes(tab) == ["@L_round O Oacute", "@R_e eacute"]
  expect_exports(tab, "O V -30\nT o -70")
}

test "joined twins go where the name that's exported was placed" {
  set_time_limit(2m)
  tab = open_with("Tcommaaccent A -80\nuni021A A -80\nuni021A o -50")
  make_class(tab, "left", "one", "uni021A")
  make_class(tab, "left", "two", "Tcommaaccent")
  go_to(tab, "Names")
  tab.click("Join Tcommaaccent and uni021A")
  expect exported_classes(tab) == ["@L_one uni021A"]
  tab.click(role(:button, "Undo"))
  expect exported_classes(tab) == ["@L_two Tcommaaccent", "@L_one uni021A"]
}

test "a glyph that's kept apart has a place of its own, even once it has left the list" {
  set_time_limit(2m)
  list = "Scedilla V -10\nScedilla W -30\nT o -70"
  tab = open_with("{list}\nuni015E V -20")
  go_to(tab, "Names")
  tab.click("Keep uni015E apart")
  make_class(tab, "left", "coded", "uni015E")
  expect exported_classes(tab) == ["@L_coded uni015E"]
  edit_to(tab, list)
  expect listed_classes(tab) == "@L_coded | Mine · 0 exceptions | uni015E waiting"
  expect exported_classes(tab) == []
}

test "my class follows a respelling and outlasts a reload, but not another font's list" {
  set_time_limit(2m)
  list = "A V -80\nAacute V -80\nL T -60\nP A -40"
  tab = open_with(list)
  make_class(tab, "left", "apex", "A Á")
  edit_to(tab, list.replace("Aacute", "uni00C1"))
  tab.reload()
  expect exported_classes(tab) == ["@L_apex A uni00C1"]

  edit_to(tab, "A W -50\nAacute W -50")
  expect tab.screen().contains("This looks like another font's list")
  expect listed_classes(tab) == "@L_A | A | Á"
  tab.click(role(:button, "Undo"))
  expect exported_classes(tab) == ["@L_apex A uni00C1"]
}

test "my classes wait while the list is empty" {
  tab = open_with(round_list)
  make_class(tab, "left", "round", "D O")
  edit_to(tab, "")
  expect listed_classes(tab) == "@L_round | Mine · 0 exceptions | D waiting | O waiting"
  edit_to(tab, round_list)
  expect exported_classes(tab) == ["@L_round D O"]
}

test "a name as long as @R_Ccircumflex has one line in a wide window, and the table fits a phone" {
  tab = open_with("A Ccircumflex -20\nA Gcircumflex -20\nV o -30\nW o -30")
  tab.resize(1280, 800)
  go_to(tab, "Classes")
  heights = tab.bounding_boxes(css(".class-list code")).map(box => box.height)
  expect tab.texts(css(".class-list code")) == ["@L_V", "@R_Ccircumflex"]
  expect heights[0] == heights[1]
  tab.resize(390, 800)
  expect not tab.overflows_horizontally(css(".class-list :has(> table)"))
}
