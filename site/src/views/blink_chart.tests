import test_tabs { css, wait }
import ../playing {
  Device, chart_on, cross_off_all, first_clues, open_on, phone, press_on, watch, watch_all,
  watches_on,
}

with test_tabs

test "on a phone, two taps on one spot make a square dark, though it clashes while it's lit" {
  tab = open_on(Device { ..phone, height: 1300 }, "/")
  watch(tab, "Finn", "Ada")
  square = tab.bounding_box("Finn, beat 1: blank")
  for _ in 0..2 {
    tab.finger_down(css(".page"), square.x + 15.0, square.y + 15.0)
    tab.finger_up()
    wait(600ms)
  }

  expect chart_on(tab) == first_clues[..5] + [Text("o.....o.")]
}

test "at any width, a refused Carry blinks says so beside the button, and moves nothing" {
  set_time_limit(120s)
  (width, has_touch) = each((320, true), (360, true), (390, true), (1280, true), (1280, false))
  device = Device { width, height: 800, has_touch }
  tab = open_on(device, "/")
  watch_all(tab, [("Dev", "Ada"), ("Ben", "Dev"), ("Cleo", "Dev")])
  tab.hover("Carry blinks")
  buttons = tab.bounding_boxes(css(".tools button"))
  expect tab.count(css(".refusal")) == 0
  press_on(tab, device, "Carry blinks")
  expect tab.texts(css(".refusal")) == ["Your notes disagree"]
  expect tab.bounding_boxes(css(".tools button")) == buttons
  (words, carry) = (tab.bounding_box(css(".refusal")), buttons[0])
  expect 0.0 <= carry.y <= words.y and words.y + words.height <= min(carry.y + carry.height, 800.0)
  expect not buttons.any(button => button.overlaps(words))
  expect not tab.overflows_horizontally(css("html, .tools, .refusal"))
  press_on(tab, device, "Undo")
  expect tab.count(css(".refusal")) == 0
}

test "on a phone, a finger can press Draw last arrows, and the chart stays put" {
  set_time_limit(120s)
  width = each(320, 390)
  tab = open_on(Device { ..phone, width }, "/?level=ranger&camp=7")
  cross_off_all(tab, [("Dev", "Edie"), ("Dev", "Ivo"), ("Gus", "Finn"), ("Gus", "Ivo")])
  tab.hover("Draw last arrows")
  (button, chart) = (tab.bounding_box("Draw last arrows"), tab.bounding_box(css("table")))
  expect button.width >= 44.0 and button.height >= 44.0
  expect 0.0 <= button.x and button.x + button.width <= F64(width)
  tab.tap("Draw last arrows")
  expect watches_on(tab) == "4 left, 3 left, Ben, 4 left, 4 left, Juno, 3 left, 5 left, 3 left"
  expect tab.bounding_box(css("table")) == chart and tab.bounding_box("Draw last arrows") == button
  expect not tab.overflows_horizontally(css("html, .toolbar"))
}

test "on a phone, rejected last arrows are counted beside the button, and nothing moves" {
  tab = open_on(Device { ..phone, width: each(320, 390) }, "/")
  cross_off_all(tab, [("Edie", "Finn"), ("Cleo", "Dev"), ("Ben", "Dev")])
  tab.hover("Draw last arrows")
  buttons = tab.bounding_boxes(css(".toolbar button"))
  tab.tap("Draw last arrows")
  expect tab.texts(css(".refusal")) == ["2 arrows were rejected"]
  expect tab.bounding_boxes(css(".toolbar button")) == buttons
  (words, draw) = (tab.bounding_box(css(".refusal")), buttons[0])
  expect 0.0 <= draw.y <= words.y and words.y + words.height <= min(draw.y + draw.height, 800.0)
  expect not draw.overlaps(words) and not tab.overflows_horizontally(css("html, .toolbar"))
  tab.tap("Undo")
  expect tab.count(css(".refusal")) == 0
}
