import json
import test_tabs { css, open_blank_tab, open_tab, role }
import ./helpers {
  drop_file, drop_list, edit_to, expect_exports, figure_for, figures_for, go_to, open_classes,
  open_with, paste_over,
}
import ./rules/reading { Fault }

with test_tabs

test "a pasted list is read, and its bad lines are named" {
  tab = open_with("A V -80\n# a note\nT o\nAV -12.5\nTo -70")
  expect figures_for(tab, ["List", "Names", "Duplicates"])
    == ["2 lines not read", "4 letters", "2 pairs"]
  expect tab.texts(css(".skipped small")) == [
    "Line 3. Write two letters and then a number.",
    "Line 4. The adjustment isn't a whole number.",
  ]
}

test "each kind of advice for a line that can't be read shows in full" {
  tab = open_with("A V\nA V x\nA V 1.5\nA V 99999\nÁV o 5\n@L_A V 5\n#4 -20\nWeight A -20")
  tab.resize(each(390, 1280), 800)
  for at, fault in Fault.all {
    advice = css(".skipped small", text: "Line {at + 1}. {fault.advice}")
    expect not tab.overflows_horizontally(advice)
  }
}

test "the list is still there after a reload" {
  tab = open_with("A V -80")
  tab.reload()
  go_to(tab, "List")
  expect tab.value("Kerning pairs") == "A V -80" and figure_for(tab, "List") == "1 line read"
}

test "clearing the list or loading the example can be undone" {
  tab = open_with("A V -80")
  tab.click(each("Clear", "Load the example"))
  expect tab.value("Kerning pairs") != "A V -80"
  tab.click(role(:button, "Undo"))
  expect tab.value("Kerning pairs") == "A V -80"
  tab.click(role(:button, "Redo"))
  expect tab.value("Kerning pairs") != "A V -80"
}

test "a dropped file replaces the list, unless it isn't text" {
  tab = open_with("A V -80")
  drop_file(tab, "font.otf", "font/otf", [0xff, 0xfe, 0xff])
  expect tab.is_visible("font.otf isn't a list of pairs in UTF-8 text.")
  expect tab.value("Kerning pairs") == "A V -80"
  drop_file(tab, "kern.csv", "text/csv", "T,o,-70\rP,A,-40\r\n".bytes)
  expect tab.value("Kerning pairs") == "T,o,-70\nP,A,-40\n"
    and figure_for(tab, "List") == "2 lines read"
}

test "a second tab's edit shows in the first, whose Undo can't erase it" {
  first = open_with("A V -80")
  second = open_tab("/")
  go_to(second, "List")
  second.type("Kerning pairs", "A V -80\nT o -70")
  expect first.value("Kerning pairs") == "A V -80\nT o -70"
    and first.is_disabled(role(:button, "Undo"))
}

test "opening a newer copy of the list keeps the em and the verdicts" {
  tab = open_with("A V -80\nÁ V -60")
  tab.type("Units per em", "2048")
  go_to(tab, "Oversights")
  tab.click("Accept 1 likely oversight")
  go_to(tab, "List")
  drop_list(tab, "A V -80\nÁ V -60\nT o -70")
  expect figure_for(tab, "List") == "3 lines read"
    and figure_for(tab, "Oversights") == "none to review"
  expect tab.value("Units per em") == "2048"
}

test "a key that replaces the whole list loses no verdict once the list is back" {
  list = "A V -80\nÁ V -60"
  tab = open_with(list)
  go_to(tab, "Oversights")
  tab.click("Accept 1 likely oversight")
  go_to(tab, "List")
  tab.focus("Kerning pairs")
  for key in ["ctrl+a", "x", "ctrl+z"] { tab.press(key) }
  expect tab.value("Kerning pairs") == list and figure_for(tab, "Oversights") == "none to review"
}

const notice = "This looks like another font's list"

test "the page says when another font's list drops the decisions, and Undo brings them back" {
  tab = open_with("A V -80\nÁ V -60")
  paste_over(tab, "A V -90\nÁ V -70")
  go_to(tab, "Oversights")
  tab.click("Accept 1 likely oversight")
  expect not tab.screen().contains(notice)
  paste_over(tab, "A V -80\nÁ V -60")
  expect tab.screen().contains(notice) and figure_for(tab, "Oversights") == "1 to review"
  tab.click(role(:button, "Undo"))
  expect figure_for(tab, "List") == "2 lines read"
    and figure_for(tab, "Oversights") == "none to review"
}

const mine = "A V -80\nAacute W -60\nA W -60\nL T -60\nP A -40\nT o -70\nF A -30"
const approved = "Aacute V -80\nF Aacute -30\nP Aacute -40"
const theirs = "A V -80\nAacute Y -50\nA Y -50"

test "approvals don't reach a font that's pasted below mine, once mine is deleted" {
  set_time_limit(2m)
  tab = open_with(mine)
  go_to(tab, "Oversights")
  tab.click("Accept 2 likely oversights")
  edit_to(tab, "{mine}\n{theirs}")
  both = "{mine}\nAacute Y -50\nA Y -50\n{approved}"
  expect_exports(tab, both)

  tab.reload()
  edit_to(tab, theirs)
  expect tab.screen().contains(notice)
  expect_exports(tab, theirs)

  tab.click(role(:button, "Undo"))
  expect_exports(tab, both)
  go_to(tab, "List")
  expect tab.value("Kerning pairs") == "{mine}\n{theirs}"
}

test "a list that was edited since the review can still be cut and pasted back" {
  tab = open_with(mine)
  go_to(tab, "Oversights")
  tab.click("Accept 2 likely oversights")
  longer = "{mine}\nL Y -70"
  for list in [longer[..], each("", "T o -70"), longer] { edit_to(tab, list) }
  expect not tab.screen().contains(notice) and figure_for(tab, "Oversights") == "none to review"
}

test "a list is compared with the one at the latest decision, and not at the first" {
  tab = open_with(mine)
  go_to(tab, "Oversights")
  tab.click("Accept Á on the right: Forgotten")
  edit_to(tab, "{mine}\n{theirs}")
  go_to(tab, "Oversights")
  tab.click("Accept 1 likely oversight")
  edit_to(tab, theirs)
  expect not tab.screen().contains(notice)
  expect_exports(tab, "{theirs}\nAacute V -80")
}

test "a project that was saved without the list at its latest decision goes by its saved list" {
  (list, emptied) = each((mine, ""), ("", mine), ("A V -80", mine))
  tab = open_blank_tab()
  tab.store(
    :local,
    "kerning",
    `{"list":`
      + json.encode(list)
      + `,"emptied_list":`
      + json.encode(emptied)
      + `,"kept_apart":[],"joined":[],"policy":"latest","choices":[],"coverage":"listed",`
      + `"verdicts":[[{"pair":{"left":"Aacute","right":"V"},"from":0,"to":-80,`
      + `"is_written_zero":false},"accepted"]],"tolerance":0,"units_per_em":1000}`,
  )
  tab.visit("/")
  edit_to(tab, "{mine}\n{theirs}")
  go_to(tab, "Oversights")
  expect tab.is_visible("You've approved changes to 1 pair.")
  edit_to(tab, theirs)
  expect tab.screen().contains(notice) and figure_for(tab, "Oversights") == "1 to review"
}

test "the page opens on the example, and every stage fits a phone" {
  set_time_limit(5m)
  tab = open_tab("/")
  tab.resize(390, 800)
  for stage in ["List", "Names", "Duplicates", "Oversights", "Classes", "Export"] {
    go_to(tab, stage)
    expect not tab.overflows_horizontally(css("html"))
  }

  expect figures_for(tab, ["List", "Names", "Duplicates", "Oversights"])
    == ["2,294 lines read", "127 letters", "2,285 pairs", "20 to review"]
}

test "the page goes on working when the browser can't save" {
  tab = open_with("A V -80")
  tab.set_storage_full(true)
  paste_over(tab, "A V -80\nT o -70")
  expect figure_for(tab, "List") == "2 lines read"
  expect tab.has_text(role(:alert), "Your changes couldn't be saved on this device.")
}

test "no run of clicks and keys breaks the page" {
  set_time_limit(5m)
  open_classes().run_random_steps(150)
}

test "a run of typing is undone in one step" {
  tab = open_with("A V -80")
  tab.click(css("h1"))
  tab.type("Kerning pairs", "T o -70")
  tab.click(role(:button, "Undo"))
  expect tab.value("Kerning pairs") == "A V -80"
}
