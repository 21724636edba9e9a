// Undoing changes to the list, by the buttons and by the keys in its field.
import json
import random
import test_tabs { BrowserTab, css, open_tab, role }
import ./helpers {
  download, drop_list, expect_exports, figure_for, go_to, make_class, open_with, replace_list,
}
import ./rules/example
import ./rules/project { Project }

with test_tabs

const field = "Kerning pairs"
const pasted = "A V -80\nT o -70\nL T -60\n"
const filed = "A V -60\nT o -40\nL T -30\n"

fn press_keys(tab: BrowserTab, text: Str) {
  for key in text.chars {
    tab.press(match key {
      '\n' => "enter"
      ' ' => "space"
      else => "{key}"
    })
  }
}

fn type_at_end(tab: BrowserTab, text: Str) {
  before = tab.value(field)
  tab.press_in(field, "ctrl+end")
  press_keys(tab, text)
  expect tab.value(field) == before + text
}

test "clearing the list or loading the example can be undone" {
  tab = open_with("A V -80")
  tab.click(each("Clear", "Load the example"))
  expect tab.value(field) != "A V -80"
  tab.click(role(:button, "Undo"))
  expect tab.value(field) == "A V -80"
  tab.click(role(:button, "Redo"))
  expect tab.value(field) != "A V -80"
}

test "a run of typing is undone in one step" {
  tab = open_with("A V -80")
  tab.click(css("h1"))
  tab.type(field, "T o -70")
  tab.click(role(:button, "Undo"))
  expect tab.value(field) == "A V -80"
}

test "a second tab's edit shows in the first, whose Undo can't erase it" {
  first = open_with("A V -80")
  second = open_tab("/")
  go_to(second, "List")
  second.type(field, "A V -80\nT o -70")
  expect first.value(field) == "A V -80\nT o -70" and first.is_disabled(role(:button, "Undo"))
}

test "Ctrl+Z doesn't add a deleted list to a file's" {
  tab = open_with(pasted)
  replace_list(tab, "")
  drop_list(tab, filed)
  tab.click(field)
  for key in ["ctrl+z", "ctrl+shift+z"] {
    for _ in 0..3 {
      tab.press(key)
      expect tab.value(field) == filed or tab.value(field) == pasted or tab.value(field) == ""
    }
  }
}

test "Ctrl+Z doesn't double a list that the Undo button brought back, and still takes back typing" {
  tab = open_with(pasted)
  tab.click(css("h1"))
  replace_list(tab, filed)
  tab.click(role(:button, "Undo"))
  tab.press_in(field, "ctrl+z")
  expect tab.value(field) == pasted

  drop_list(tab, filed)
  type_at_end(tab, "L V -70")
  tab.press("ctrl+z")
  expect tab.value(field) == filed
}

test "Ctrl+Z takes back a paste, a line or a slip at a time, and leaves the caret there" {
  tab = open_with(pasted)
  tab.paste(field, "P A -40")
  press_keys(tab, "\nL V -70")
  for key in ["ctrl+home", "x", "y", "backspace"] { tab.press(key) }
  lists = [
    "xy{pasted}P A -40\nL V -70",
    "{pasted}P A -40\nL V -70",
    "{pasted}P A -40\n",
    "{pasted}P A -40",
    "{pasted}",
  ]
  for list in lists {
    tab.press("ctrl+z")
    expect tab.value(field) == list
  }

  for key in ["ctrl+shift+z", "ctrl+y"] { tab.press(key) }
  expect tab.value(field) == lists[2]

  for key in ["ctrl+home", "x", "ctrl+z", "y"] { tab.press(key) }
  expect tab.value(field) == "y{lists[2]}"
}

test "Ctrl+Z in the list takes back no verdict, and nothing that another tab did" {
  tab = open_with("A V -80\nÁ V -60")
  go_to(tab, "Oversights")
  tab.click("Accept 1 likely oversight")
  go_to(tab, "List")
  tab.press_in(field, "ctrl+z")
  expect state_of(tab) == ("A V -80\nÁ V -60", "none to review")

  type_at_end(tab, "0")
  tab.store(:local, "kerning", json.encode(Project { list: filed }))
  tab.press_in(field, "ctrl+z")
  expect tab.value(field) == filed
}

test "a key that replaces the whole list loses no verdict once the list is back" {
  list = "A V -80\nÁ V -60"
  tab = open_with(list)
  go_to(tab, "Oversights")
  tab.click("Accept 1 likely oversight")
  go_to(tab, "List")
  tab.focus(field)
  for key in ["ctrl+a", "x", "ctrl+z"] { tab.press(key) }
  expect tab.value(field) == list and figure_for(tab, "Oversights") == "none to review"
}

test "Ctrl+Z in the list stops at a change to the em, which the Undo button takes back by itself" {
  tab = open_with("A V -80\n")
  type_at_end(tab, "T o -70\n")
  tab.type("Units per em", "2048")
  tab.press_in(field, "ctrl+z")
  expect tab.value(field) == "A V -80\nT o -70\n" and tab.value("Units per em") == "2048"
  tab.click(role(:button, "Undo"))
  expect tab.value(field) == "A V -80\nT o -70\n" and tab.value("Units per em") == "1000"
}

test "Ctrl+Z goes back a hundred pastes, and the Undo button takes back the rest at once" {
  set_time_limit(3m)
  tab = open_with("A V -80\n")
  tab.click(css("h1"))
  tab.press_in(field, "ctrl+end")
  for value in 1..=105 { tab.paste(field, "T o {value}\n") }
  for _ in 0..105 { tab.press("ctrl+z") }
  expect tab.value(field) == "A V -80\nT o 1\nT o 2\nT o 3\nT o 4\nT o 5\n"
  tab.click(role(:button, "Undo"))
  expect tab.value(field) == "A V -80\n"
}

const with_duplicate = "A V -80\nA V -60\nA T -50\nAacute T -50\n"

// Makes a click, a verdict and a class, rounds to 5, and then pastes another font's list.
fn open_replaced() -> BrowserTab {
  tab = open_with(with_duplicate)
  go_to(tab, "Duplicates")
  tab.click("Keep −80 for A V")
  go_to(tab, "Oversights")
  tab.click("Accept 1 likely oversight")
  make_class(tab, "right", "flat", "T")
  tab.type("Round to", "fives")
  go_to(tab, "List")
  replace_list(tab, "B X -5\n")
  tab
}

fn classes_and_rules(tab: BrowserTab) -> List<Text> {
  go_to(tab, "Export")
  download(tab, "kern.fea")
    .lines()
    .map(it => Text(it.trim()))
    .filter(it => it.starts_with("@") or it.starts_with("pos "))
}

test "Ctrl+Z gives back a replaced list's click, verdict and class" {
  set_time_limit(2m)
  tab = open_replaced()
  tab.press("ctrl+z")
  expect tab.value(field) == with_duplicate
  expect classes_and_rules(tab)
    == ["@L_A = [A Aacute];", "@R_flat = [T];", "pos @L_A @R_flat -50;", "pos @L_A [V] -80;"]
}

test "Ctrl+Shift+Z drops a replaced list's decisions again, and keeps Round to" {
  set_time_limit(2m)
  tab = open_replaced()
  for key in ["ctrl+z", "ctrl+shift+z"] { tab.press(key) }
  expect classes_and_rules(tab) == ["pos B X -5;"] and tab.value("Round to") == "fives"
}

const typed_in = "A V -80\nA T -50\nAacute T -50\nL T -60\nL V -70"

// Accepts Á V, and then types the last two lines.
fn open_typed_in() -> BrowserTab {
  tab = open_with("A V -80\nA T -50\nAacute T -50\n")
  go_to(tab, "Oversights")
  tab.click("Accept 1 likely oversight")
  go_to(tab, "List")
  type_at_end(tab, "L T -60\nL V -70")
  tab
}

test "one press of Undo gives back all that was typed and decided before the list was replaced" {
  set_time_limit(2m)
  tab = open_typed_in()
  if each(false, true) { replace_list(tab, "") }
  replace_list(tab, "B X -5")
  tab.click(role(:button, "Undo"))
  expect tab.value(field) == typed_in
  expect_exports(tab, "{typed_in}\nAacute V -80")
}

test "one Ctrl+Z gives back all that was typed and decided before the list was replaced" {
  tab = open_typed_in()
  replace_list(tab, "B X -5")
  tab.press("ctrl+z")
  expect tab.value(field) == typed_in
  expect_exports(tab, "{typed_in}\nAacute V -80")
}

// Each of these takes the place of the whole list, without leaving the field.
type Overwrite = paste | delete | cut | type_over | enter | delete_and_paste

fn overwrite(tab: BrowserTab, way: Overwrite) {
  tab.press_in(field, "ctrl+a")
  match way {
    :paste => tab.paste(field, "B X -5")
    :delete => tab.press("delete")
    :cut => tab.press("ctrl+x")
    :type_over => press_keys(tab, "BX -5")
    :enter => tab.press("enter")
    :delete_and_paste => for list in ["", "B X -5"] { replace_list(tab, list) }
  }
}

// The list, and what there is to review in it, which shows whether her verdict stands.
fn state_of(tab: BrowserTab) -> (Text, Text) { (tab.value(field), figure_for(tab, "Oversights")) }

test "however the whole list is overwritten, either way to undo gives it back with its decisions" {
  set_time_limit(3m)
  tab = open_typed_in()
  for way in Overwrite.all {
    for is_by_button in [false, true] {
      type_at_end(tab, "\n#")
      before = state_of(tab)
      overwrite(tab, way)
      expect tab.value(field) != before.0
      if is_by_button { tab.click(role(:button, "Undo")) } else { tab.press("ctrl+z") }
      if not is_by_button and way == :delete_and_paste { tab.press("ctrl+z") }
      expect state_of(tab) == before
    }
  }
}

type Step =
  | key(Text)
  | paste
  | overwrite(Overwrite)
  | file
  | other_tab
  | clear
  | leave
  | undo_key(Text)
  | undo_button(Text)

const steps: List<Step> = ["L", "enter", "tab", "backspace", "up", "ctrl+a"].map(it => Step.key(it))
  + [:paste, :file, :other_tab, :clear, :leave, :overwrite(:paste), :overwrite(:enter)]
  + ["ctrl+z", "ctrl+z", "ctrl+z", "ctrl+shift+z", "ctrl+y"].map(it => Step.undo_key(it))
  + [:undo_button("Undo"), :undo_button("Redo")]

test "whatever was done to the list, undoing or redoing gives one that she had" {
  set_time_limit(5m)
  var choices = random.new(u8(each(0..3)))
  tab = open_with(pasted)
  var had = Set.of([example.list, "", pasted].map(it => Text(it)))
  for at in 0..100 {
    step = steps[choices.below(steps.size)]
    match step {
      :key(key) | :undo_key(key) => tab.press_in(field, key)
      :paste => tab.paste(field, "P A {at}\n")
      :overwrite(way) => overwrite(tab, way)
      :file => drop_list(tab, "F A {at}\n{filed}")
      :other_tab => tab.store(:local, "kerning", json.encode(Project { list: "K O {at}\n" }))
      :clear => if tab.is_enabled("Clear") { tab.click("Clear") }
      :leave => tab.click(css("h1"))
      :undo_button(name) => if tab.is_enabled(role(:button, name)) {
        tab.click(role(:button, name))
      }
    }

    if step is :undo_key(_) | :undo_button(_) { expect had.has(tab.value(field)) }
    had.add(tab.value(field))
  }
}
