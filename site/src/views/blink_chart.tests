import test_tabs { css, open_tab, wait }
import ../playing {
  Device, chart_on, cross_off_all, first_clues, open_on, phone, watch, watches_on,
}

with test_tabs

test "a square goes from blank to lit to dark, and a clue can't be changed" {
  tab = open_tab("/")
  expect chart_on(tab) == first_clues and tab.count(css(".square .clue")) == 15
  tab.click("Ben, beat 2: blank")
  expect chart_on(tab)[1] == "**......"
  tab.click("Ben, beat 2: lit")
  expect chart_on(tab)[1] == "*o......"
  tab.click("Ben, beat 2: dark")
  tab.press_in("Ben, beat 1: lit", "delete")
  expect chart_on(tab) == first_clues and tab.is_disabled("Ben, beat 1: lit")
}

test "the arrow keys move round the chart, and wrap at its edges" {
  tab = open_tab("/")
  tab.press_in("Ben, beat 1: lit", "left")
  tab.press("up")
  tab.press("up")
  tab.press("enter")
  expect tab.is_focused("Finn, beat 8: lit")
  tab.press("backspace")
  expect chart_on(tab) == first_clues
}

test "on a phone, two taps on one spot make a square dark, though it clashes while it's lit" {
  tab = open_on(Device { ..phone, height: 1300 }, "/")
  watch(tab, "Finn", "Ada")
  square = tab.bounding_box("Finn, beat 1: blank")
  for _ in 0..2 {
    tab.finger_down(css(".page"), square.x + 15.0, square.y + 15.0)
    tab.finger_up()
    wait(600ms)
  }

  expect chart_on(tab) == first_clues[..5] + [Text("o.....o.")]
}

test "on a phone, a finger can press Draw last arrows, and the chart stays put" {
  set_time_limit(120s)
  width = each(320, 390)
  tab = open_on(Device { ..phone, width }, "/?level=ranger&camp=7")
  cross_off_all(tab, [("Dev", "Edie"), ("Dev", "Ivo"), ("Gus", "Finn"), ("Gus", "Ivo")])
  tab.hover("Draw last arrows")
  (button, chart) = (tab.bounding_box("Draw last arrows"), tab.bounding_box(css("table")))
  expect button.width >= 44.0 and button.height >= 44.0
  expect 0.0 <= button.x and button.x + button.width <= F64(width)
  tab.tap("Draw last arrows")
  expect watches_on(tab) == "4 left, 3 left, Ben, 4 left, 4 left, Juno, 3 left, 5 left, 3 left"
  expect tab.bounding_box(css("table")) == chart and tab.bounding_box("Draw last arrows") == button
  expect not tab.overflows_horizontally(css("html, .toolbar"))
}
