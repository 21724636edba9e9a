import test_tabs { BrowserTab, css, role }
import ../helpers { expect_exports, figures, go_to, open_with }

with test_tabs

const field = "Kerning pairs"
const pasted = "A V -80\nT o -70\nL T -60\n"
const filed = "A V -60\nT o -40\nL T -30\n"

fn drop_file(tab: BrowserTab, list: Str) {
  tab.add_file("kern.txt", "text/plain", list.bytes)
  tab.drop_files(field, ["kern.txt"])
  expect tab.value(field) == list
}

// The focus stays in the list.
fn replace_all(tab: BrowserTab, list: Str) {
  tab.press_in(field, "ctrl+a")
  if list.is_empty() { tab.press("backspace") } else { tab.paste(field, list) }
  expect tab.value(field) == list
}

fn press_keys(tab: BrowserTab, text: Str) {
  for key in text.chars {
    tab.press(match key {
      '\n' => "enter"
      ' ' => "space"
      else => "{key}"
    })
  }
}

fn type_at_end(tab: BrowserTab, text: Str) {
  before = tab.value(field)
  tab.press_in(field, "ctrl+end")
  press_keys(tab, text)
  expect tab.value(field) == before + text
}

test "Ctrl+Z doesn't add a deleted list to a file's" {
  tab = open_with(pasted)
  replace_all(tab, "")
  drop_file(tab, filed)
  tab.click(field)
  for key in ["ctrl+z", "ctrl+shift+z"] {
    for _ in 0..3 {
      tab.press(key)
      expect tab.value(field) == filed or tab.value(field) == pasted or tab.value(field) == ""
    }
  }
}

test "nor does it double a list that the Undo button brought back, and it still takes back typing" {
  tab = open_with(pasted)
  tab.click(css("h1"))
  replace_all(tab, filed)
  tab.click(role(:button, "Undo"))
  tab.press_in(field, "ctrl+z")
  expect tab.value(field) == pasted

  drop_file(tab, filed)
  type_at_end(tab, "L V -70")
  tab.press("ctrl+z")
  expect tab.value(field) == filed
}

const typed_in = "A V -80\nA T -50\nAacute T -50\nL T -60\nL V -70"

// Accepts Á V, and then types the last two lines.
fn open_typed_in() -> BrowserTab {
  tab = open_with("A V -80\nA T -50\nAacute T -50\n")
  go_to(tab, "Oversights")
  tab.click("Accept 1 likely oversight")
  go_to(tab, "List")
  type_at_end(tab, "L T -60\nL V -70")
  tab
}

test "one press of Undo gives back all that was typed and decided before the list was replaced" {
  set_time_limit(2m)
  tab = open_typed_in()
  if each(false, true) { replace_all(tab, "") }
  replace_all(tab, "B X -5")
  tab.click(role(:button, "Undo"))
  expect tab.value(field) == typed_in
  expect_exports(tab, "{typed_in}\nAacute V -80")
}

test "so does Ctrl+Z" {
  tab = open_typed_in()
  replace_all(tab, "B X -5")
  tab.press("ctrl+z")
  expect tab.value(field) == typed_in
  expect_exports(tab, "{typed_in}\nAacute V -80")
}
