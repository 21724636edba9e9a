// What the page tests share.
import test_tabs { BrowserTab, css, open_tab, wait }

// Opens the page, and pastes a list in place of the example.
pub fn open_with(list: Str) -> BrowserTab {
  tab = open_tab("/")
  tab.click("Paste your own list")
  tab.paste("Kerning pairs", list)
  tab
}

// Deletes the list, and pastes another.
pub fn paste_over(tab: BrowserTab, list: Str) {
  go_to(tab, "List")
  tab.type("Kerning pairs", "")
  tab.paste("Kerning pairs", list)
}

// Goes to a stage, and lets the grouping finish.
pub fn go_to(tab: BrowserTab, stage: Str) {
  tab.click(css(".stage-title", text: stage))
  wait(1s)
}

pub fn figures(tab: BrowserTab) -> List<Text> { tab.texts(css(".stage-figure")) }
