import test_tabs { BrowserTab, css, open_tab }
import ./playing { chart_on, first_clues, watch }

with test_tabs

fn open_with_arrows(arrows: [(Str, Str)]) -> BrowserTab {
  tab = open_tab("/")
  for (watcher, target) in arrows { watch(tab, watcher, target) }

  tab
}

// Only Cleo's arrow is wrong.
test "while the notes disagree, Carry blinks writes nothing anywhere, and is no step to undo" {
  tab = open_with_arrows([("Dev", "Ada"), ("Ben", "Dev"), ("Cleo", "Dev"), ("Finn", "Ada")])
  tab.click("Carry blinks")
  expect tab.count(css("[data-kind=clashing]")) == 0 and chart_on(tab) == first_clues
  tab.click("Undo")
  expect tab.texts(css(".watched")) == ["sender", "Dev", "Dev", "Ada", "?", "?"]
}
