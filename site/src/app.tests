// The page as a whole.
import test_tabs { css, open_tab, role }
import ./helpers { download, figure_for, figures_for, go_to, open_classes, open_with, paste_over }

with test_tabs

test "the list is still there after a reload" {
  tab = open_with("A V -80")
  tab.reload()
  go_to(tab, "List")
  expect tab.value("Kerning pairs") == "A V -80" and figure_for(tab, "List") == "1 line read"
}

test "the page opens on the example, and every stage fits a phone" {
  set_time_limit(5m)
  tab = open_tab("/")
  tab.resize(390, 800)
  for stage in ["List", "Names", "Duplicates", "Oversights", "Classes", "Export"] {
    go_to(tab, stage)
    expect not tab.overflows_horizontally(css("html"))
  }

  expect figures_for(tab, ["List", "Names", "Duplicates", "Oversights"])
    == ["2,294 lines read", "127 letters", "2,285 pairs", "20 to review"]
}

test "the page goes on working when the browser can't save" {
  tab = open_with("A V -80")
  tab.set_storage_full(true)
  paste_over(tab, "A V -80\nT o -70")
  expect figure_for(tab, "List") == "2 lines read"
  expect tab.has_text(role(:alert), "Your changes couldn't be saved on this device.")
}

test "no run of clicks and keys breaks the page" {
  set_time_limit(5m)
  open_classes().run_random_steps(150)
}

test "the README's example goes from its pasted list to its feature file" {
  tab = open_with("A V -80\nA W -60\nA T -70\nÁ V -80\nÁ W -60\nÁ T -70\nÀ V 80\nÀ T -70\n")
  go_to(tab, "Oversights")
  expect figure_for(tab, "Classes") == "5 rules"
  expect tab.texts(css(".oversight h3")) == ["À on the left", "À on the left"]
  expect tab.texts(css(".oversight .badge")) == ["Typing slip", "Missing pairs"]

  tab.click("Accept 2 likely oversights")
  go_to(tab, "Export")
  expect figure_for(tab, "Classes") == "3 rules"
  expect download(tab, "kern.fea") == """
    @L_A = [A Aacute Agrave];

    feature kern \{
      # Class pairs
      pos @L_A [T] -70;
      pos @L_A [V] -80;
      pos @L_A [W] -60;
    } kern;

    """
}
