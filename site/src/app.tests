import test_tabs { css, open_tab }
import ./playing { chart_on, first_clues }
import ./rules/puzzle { generate }

with test_tabs

test "the map has the camp's tents and trees, and a line for each open view" {
  (tab, camp) = (open_tab("/"), generate(:cub, 1).camp)
  expect tab.texts(css(".name-tag")) == ["Ada", "Ben", "Cleo", "Dev", "Edie", "Finn"]
  expect tab.count(css(".tree")) == camp.trees.size
  expect 2 * tab.count(css(".view")) == camp.views.sum(view => view.size)
  tab.click("Dev's tent")
  expect tab.count(css(".view.chosen")) == camp.views[3].size
}

test "a square goes from blank to lit to dark, and a clue can't be changed" {
  tab = open_tab("/")
  expect chart_on(tab) == first_clues and tab.count(css(".square .clue")) == 15
  tab.click("Ben, beat 2: blank")
  expect chart_on(tab)[1] == "**......"
  tab.click("Ben, beat 2: lit")
  expect chart_on(tab)[1] == "*o......"
  tab.click("Ben, beat 2: dark")
  tab.press_in("Ben, beat 1: lit", "delete")
  expect chart_on(tab) == first_clues and tab.is_disabled("Ben, beat 1: lit")
}

test "the arrow keys move round the chart, and wrap at its edges" {
  tab = open_tab("/")
  tab.press_in("Ben, beat 1: lit", "left")
  tab.press("up")
  tab.press("up")
  tab.press("enter")
  expect tab.is_focused("Finn, beat 8: lit")
  tab.press("backspace")
  expect chart_on(tab) == first_clues
}

test "moves can be undone and redone, and so can starting over" {
  tab = open_tab("/")
  tab.click("Start over")
  expect tab.is_disabled("Undo")
  tab.click("Dev, beat 1: blank")
  tab.click("Undo")
  expect chart_on(tab) == first_clues
  tab.click("Redo")
  tab.click("Start over")
  expect chart_on(tab) == first_clues
  tab.click("Undo")
  expect chart_on(tab)[3] == "*.o....."
}
