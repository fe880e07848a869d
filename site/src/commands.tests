import test_tabs { css, open_tab }
import ./playing { chart_on, remark_on, tally_on, watch }

with test_tabs

test "each shortcut does what the rules say" {
  tab = open_tab("/")
  watch(tab, "Cleo", "Ben")
  tab.press("m")
  tab.press("c")
  expect chart_on(tab)[1..3] == ["*..o..*.", ".o..*..o"]
  tab.press("ctrl+z")
  expect tally_on(tab) == ["1 of 5", "1 of 1", "15 of 48"]
  tab.press("ctrl+shift+z")
  tab.press("escape")
  tab.press("m")
  expect tally_on(tab) == ["1 of 5", "1 of 1", "18 of 48"] and tab.count(css(".strip")) == 0
  tab.press("p")
  tab.press("h")
  expect tab.is_visible("Play") and remark_on(tab)[0].starts_with("Take a look at")
}
