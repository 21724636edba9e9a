// Reading the list, opening a file, and what an edit does to the decisions. Undoing an edit is in
// ../undo.tests.
import json
import test_tabs { css, open_blank_tab, role }
import ../helpers {
  drop_file, drop_list, edit_to, expect_exports, figure_for, figures_for, go_to, open_with,
  paste_over,
}
import ../rules/reading { Fault }

with test_tabs

test "a pasted list is read, and its bad lines are named" {
  tab = open_with("A V -80\n# a note\nT o\nAV -12.5\nTo -70")
  expect figures_for(tab, ["List", "Names", "Duplicates"])
    == ["2 lines not read", "4 letters", "2 pairs"]
  expect tab.texts(css(".skipped small")) == [
    "Line 3. Write two letters and then a number.",
    "Line 4. The adjustment isn't a whole number.",
  ]
}

test "only the first 50 lines that can't be read are listed, and all are counted" {
  tab = open_with("A V -80\n" + "x\n".repeat(51))
  expect tab.texts(css(".skipped h3")) == ["51 lines couldn't be read"]
  listed = tab.texts(css(".skipped small"))
  expect listed.size == 50 and listed[49].starts_with("Line 51. ")
  expect tab.is_visible("These are the first 50.")
}

test "each kind of advice for a line that can't be read shows in full" {
  tab = open_with("A V\nA V x\nA V 1.5\nA V 99999\nÁV o 5\n@L_A V 5\n#4 -20\nWeight A -20")
  tab.resize(each(390, 1280), 800)
  for at, fault in Fault.all {
    advice = css(".skipped small", text: "Line {at + 1}. {fault.advice}")
    expect not tab.overflows_horizontally(advice)
  }
}

test "a comment can come straight after the adjustment or its semicolon" {
  tab = open_with(
    "pos T a -70;#x\npos T u -60 ;#x\nT e -50#x\nT,y,-40#x\nA # -20\nB# -30\n#4 -20\n"
  )
  expect tab.texts(css(".skipped code")) == ["#4 -20"]
  expect_exports(tab, "T a -70\nT u -60\nT e -50\nT y -40\nA numbersign -20\nB numbersign -30")
}

test "a dropped file replaces the list, unless it isn't text" {
  tab = open_with("A V -80")
  drop_file(tab, "font.otf", "font/otf", [0xff, 0xfe, 0xff])
  expect tab.is_visible("font.otf isn't a list of pairs in UTF-8 text.")
  expect tab.value("Kerning pairs") == "A V -80"
  drop_file(tab, "kern.csv", "text/csv", "T,o,-70\rP,A,-40\r\n".bytes)
  expect tab.value("Kerning pairs") == "T,o,-70\nP,A,-40\n"
    and figure_for(tab, "List") == "2 lines read"
}

test "opening a newer copy of the list keeps the em and the verdicts" {
  tab = open_with("A V -80\nÁ V -60")
  tab.type("Units per em", "2048")
  go_to(tab, "Oversights")
  tab.click("Accept 1 likely oversight")
  go_to(tab, "List")
  drop_list(tab, "A V -80\nÁ V -60\nT o -70")
  expect figure_for(tab, "List") == "3 lines read"
    and figure_for(tab, "Oversights") == "none to review"
  expect tab.value("Units per em") == "2048"
}

const notice = "This looks like another font's list"

test "the page says when another font's list drops the decisions, and Undo brings them back" {
  tab = open_with("A V -80\nÁ V -60")
  paste_over(tab, "A V -90\nÁ V -70")
  go_to(tab, "Oversights")
  tab.click("Accept 1 likely oversight")
  expect not tab.screen().contains(notice)
  paste_over(tab, "A V -80\nÁ V -60")
  expect tab.screen().contains(notice) and figure_for(tab, "Oversights") == "1 to review"
  tab.click(role(:button, "Undo"))
  expect figure_for(tab, "List") == "2 lines read"
    and figure_for(tab, "Oversights") == "none to review"
}

const mine = "A V -80\nAacute W -60\nA W -60\nL T -60\nP A -40\nT o -70\nF A -30"
const approved = "Aacute V -80\nF Aacute -30\nP Aacute -40"
const theirs = "A V -80\nAacute Y -50\nA Y -50"

test "approvals don't reach a font that's pasted below mine, once mine is deleted" {
  set_time_limit(2m)
  tab = open_with(mine)
  go_to(tab, "Oversights")
  tab.click("Accept 2 likely oversights")
  edit_to(tab, "{mine}\n{theirs}")
  both = "{mine}\nAacute Y -50\nA Y -50\n{approved}"
  expect_exports(tab, both)

  tab.reload()
  edit_to(tab, theirs)
  expect tab.screen().contains(notice)
  expect_exports(tab, theirs)

  tab.click(role(:button, "Undo"))
  expect_exports(tab, both)
  go_to(tab, "List")
  expect tab.value("Kerning pairs") == "{mine}\n{theirs}"
}

test "a list that was edited since the review can still be cut and pasted back" {
  tab = open_with(mine)
  go_to(tab, "Oversights")
  tab.click("Accept 2 likely oversights")
  longer = "{mine}\nL Y -70"
  for list in [longer[..], each("", "T o -70"), longer] { edit_to(tab, list) }
  expect not tab.screen().contains(notice) and figure_for(tab, "Oversights") == "none to review"
}

test "a list is compared with the one at the latest decision, and not at the first" {
  tab = open_with(mine)
  go_to(tab, "Oversights")
  tab.click("Accept Á on the right: Forgotten")
  edit_to(tab, "{mine}\n{theirs}")
  go_to(tab, "Oversights")
  tab.click("Accept 1 likely oversight")
  edit_to(tab, theirs)
  expect not tab.screen().contains(notice)
  expect_exports(tab, "{theirs}\nAacute V -80")
}

test "a project that was saved without the list at its latest decision goes by its saved list" {
  (list, emptied) = each((mine, ""), ("", mine), ("A V -80", mine))
  tab = open_blank_tab()
  tab.store(
    :local,
    "kerning",
    `{"list":`
      + json.encode(list)
      + `,"emptied_list":`
      + json.encode(emptied)
      + `,"kept_apart":[],"joined":[],"policy":"latest","choices":[],"coverage":"listed",`
      + `"verdicts":[[{"pair":{"left":"Aacute","right":"V"},"from":0,"to":-80,`
      + `"is_written_zero":false},"accepted"]],"tolerance":0,"units_per_em":1000}`,
  )
  tab.visit("/")
  edit_to(tab, "{mine}\n{theirs}")
  go_to(tab, "Oversights")
  expect tab.is_visible("You've approved changes to 1 pair.")
  edit_to(tab, theirs)
  expect tab.screen().contains(notice) and figure_for(tab, "Oversights") == "1 to review"
}
