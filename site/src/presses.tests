import test_tabs { css, wait }
import ./playing {
  chart_on, draw_first_answer, middle_of, open_on, press_at, press_on, remark_on, scroll_to_bottom,
  tally_on, upright_tablet,
}

with test_tabs

test "a second tap on Carry blinks leaves the camp solved, though a square is there by then" {
  tab = open_on(upright_tablet, "/")
  draw_first_answer(tab)
  scroll_to_bottom(tab)
  spot = middle_of(tab.bounding_box("Carry blinks"))
  press_at(tab, upright_tablet, spot)
  wait(500ms)
  press_at(tab, upright_tablet, spot)
  expect tally_on(tab)[2] == "48 of 48" and remark_on(tab)[0].starts_with("Solved!")
  expect tab.is_visible("Pause") and tab.count(css(".waiting")) > 0
  expect tab.bounding_box(css(".map")).y >= 0.0
  wait(2s)
  press_on(tab, upright_tablet, css("#square-3-0"))
  expect chart_on(tab)[3] == ".*ooo*o*"
}
