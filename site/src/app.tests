import test_tabs { css, open_tab }
import ./playing { drag_arrow, remark_on, watch, watches_on }

with test_tabs

test "the steps in README.md solve the first camp" {
  tab = open_tab("/?level=cub&camp=1")
  for label in ["Dev's tent", "Trace back"] { tab.click(label) }

  expect remark_on(tab)[0] == "Dev can't be watching Ben or Cleo"
  for label in ["Cross them off", "Draw last arrows"] { tab.click(label) }

  watch(tab, "Edie", "Ada")
  expect remark_on(tab)[0] == "Edie can't be watching Ada"
  tab.click("Watch Finn")
  drag_arrow(tab, "Finn", "Ada")
  tab.click("Carry blinks")
  drag_arrow(tab, "Cleo", "Dev")
  expect watches_on(tab) == "2 left, 2 left, Ada, Finn, Ada"
  drag_arrow(tab, "Ben", "Dev")
  tab.click("Carry blinks")
  drag_arrow(tab, "Cleo", "Ben")
  expect tab.attribute(css("#arrow-2"), "data-kind") == "clashing"
  for label in ["Mark Cleo", "Carry blinks"] { tab.click(label) }

  expect remark_on(tab)[0] == "Solved! Ada said, “One more ghost story”"
}

test "random presses never break the page" {
  set_time_limit(120s)
  open_tab(each("/", "/?level=ranger&camp=5")).run_random_steps(120)
}
