import test_tabs { css, open_tab }
import ./rules/puzzle { generate }

with test_tabs

test "the map has the camp's tents and trees, and a line for each open view" {
  (tab, camp) = (open_tab("/"), generate(:cub, 1).camp)
  expect tab.texts(css(".name-tag")) == ["Ada", "Ben", "Cleo", "Dev", "Edie", "Finn"]
  expect tab.count(css(".tree")) == camp.trees.size
  expect 2 * tab.count(css(".view")) == camp.views.sum(view => view.size)
  tab.click("Dev's tent")
  expect tab.count(css(".view.chosen")) == camp.views[3].size
}
