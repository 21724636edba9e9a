// What the page tests share.
import test_tabs { BrowserTab, css, open_tab, wait }
import ./rules/compiler { compiled, compiled_flat, compiled_ufo }
import ./rules/tolerance { moves }

// Opens the page, and pastes a list in place of the example.
pub fn open_with(list: Str) -> BrowserTab {
  tab = open_tab("/")
  tab.click("Paste your own list")
  tab.paste("Kerning pairs", list)
  tab
}

// Deletes the list, and pastes another.
pub fn paste_over(tab: BrowserTab, list: Str) {
  go_to(tab, "List")
  tab.type("Kerning pairs", "")
  tab.paste("Kerning pairs", list)
}

// Turns the list into another in one edit, so that it's never empty. The focus stays in the list.
pub fn replace_list(tab: BrowserTab, list: Str) {
  tab.press_in("Kerning pairs", "ctrl+a")
  if list.is_empty() { tab.press("backspace") } else { tab.paste("Kerning pairs", list) }
  expect tab.value("Kerning pairs") == list
}

// The same from any stage. Going to List leaves the field, so this starts a step of Undo.
pub fn edit_to(tab: BrowserTab, list: Str) {
  go_to(tab, "List")
  replace_list(tab, list)
}

pub fn drop_file(tab: BrowserTab, name: Str, media_type: Str, contents: [u8]) {
  tab.add_file(name, media_type, contents)
  tab.drop_files("Kerning pairs", [name])
}

// Drops a text file, and expects it to become the list.
pub fn drop_list(tab: BrowserTab, list: Str) {
  drop_file(tab, "kern.txt", "text/plain", list.bytes)
  expect tab.value("Kerning pairs") == list
}

// Goes to a stage, and lets the grouping finish.
pub fn go_to(tab: BrowserTab, stage: Str) {
  tab.click(css(".stage-title", text: stage))
  wait(1s)
}

// What a stage's tab says under its title, such as "2 to review".
pub fn figure_for(tab: BrowserTab, stage: Str) -> Text {
  at = tab.texts(css(".stage-title")).find(stage) else panic("there's no such stage")
  tab.texts(css(".stage-figure"))[at]
}

pub fn figures_for(tab: BrowserTab, stages: [Str]) -> List<Text> {
  stages.map(stage => figure_for(tab, stage))
}

// A and Á agree but for Y, where Á is 20 tighter. After them, V and W are 6 apart.
pub const small_font = """
  A T -60
  A V -80
  A W -74
  A Y -100
  Á T -60
  Á V -80
  Á W -74
  Á Y -120
  L V -50
  L W -50
  L o 0
  """

pub fn open_classes() -> BrowserTab {
  tab = open_with(small_font)
  go_to(tab, "Classes")
  tab
}

// Each row of the table that's showing, without its specimen.
pub fn rows(tab: BrowserTab) -> List<Text> {
  cells = tab.texts(css("tbody td:not(:first-child)"))
  cells.chunks(tab.count(css("thead th")) - 1).list().map(row => row.join(" "))
}

// Chromium drops any download after the tenth in a second, so a test should make no more than ten.
pub fn download(tab: BrowserTab, name: Str) -> Text {
  tab.click(name)
  tab.click("Download {name}")
  file = tab.downloads().last() else panic("nothing was downloaded")
  expect file.name == name
  file.text()
}

// Expects each export to expand to just these pairs, in any order.
pub fn expect_exports(tab: BrowserTab, list: Str) {
  go_to(tab, "Export")
  wanted = compiled_flat(list)
  expect moves(wanted, compiled_flat(download(tab, "pairs.txt"))) == []
  expect moves(wanted, compiled(download(tab, "kern.fea"))) == []
  expect moves(wanted, compiled_ufo(download(tab, "groups.plist"), download(tab, "kerning.plist")))
    == []
}

// The same for pairs.txt alone, which takes one download.
pub fn expect_pairs(tab: BrowserTab, list: Str) {
  go_to(tab, "Export")
  expect moves(compiled_flat(list), compiled_flat(download(tab, "pairs.txt"))) == []
}

pub fn make_class(tab: BrowserTab, side: Str, name: Str, letters: Str) {
  go_to(tab, "Classes")
  tab.click("New class on the {side}")
  tab.type("Name", name)
  tab.type("Letters", letters)
  tab.click("Make the class")
}

// The classes in kern.fea, as in "@L_A A Aacute". It expects groups.plist to have just the same.
pub fn exported_classes(tab: BrowserTab) -> List<Text> {
  go_to(tab, "Export")
  in_features = download(tab, "kern.fea")
    .lines()
    .filter(line => line.starts_with("@"))
    .map(line => line.replace("= [", "").replace("];", ""))
  var in_groups = List<Text>()
  for line in download(tab, "groups.plist").lines().map(it => Text(it.trim())) {
    if line.strip_prefix("<key>public.kern") is some(key) {
      in_groups.push((if key[0] == '1' { "@L_" } else { "@R_" }) + key[2..].cut('<').0)
    } else if line.strip_prefix("<string>") is some(glyph) {
      in_groups[in_groups.size - 1].add(" {glyph.cut('<').0}")
    }
  }

  expect in_groups == in_features
  in_features
}

// What the tables of classes say, cell by cell, of each class's name and letters.
pub fn listed_classes(tab: BrowserTab) -> Text {
  go_to(tab, "Classes")
  tab.texts(css(".class-list td :is(code, .own, .inventory > span)")).join(" | ")
}
