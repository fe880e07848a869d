import test_tabs { css, open_blank_tab, wait }
import ../playing { chart_on, first_clues, watch }

with test_tabs

test "on a phone, two taps on one spot make a square dark, though it clashes while it's lit" {
  tab = open_blank_tab()
  tab.add_touch_screen()
  tab.resize(390, 1300)
  tab.visit("/")
  watch(tab, "Finn", "Ada")
  square = tab.bounding_box("Finn, beat 1: blank")
  for _ in 0..2 {
    tab.finger_down(css(".page"), square.x + 15.0, square.y + 15.0)
    tab.finger_up()
    wait(600ms)
  }

  expect chart_on(tab) == first_clues[..5] + [Text("o.....o.")]
}
