import test_tabs { css, open_blank_tab, wait }
import ../playing { chart_on, first_clues, watch }

with test_tabs

test "on a phone, two taps on one spot make a square dark, though it clashes while it's lit" {
  tab = open_blank_tab()
  tab.add_touch_screen()
  tab.resize(390, 1300)
  tab.visit("/")
  watch(tab, "Finn", "Ada")
  square = tab.bounding_box("Finn, beat 1: blank")
  for _ in 0..2 {
    tab.finger_down(css(".page"), square.x + 15.0, square.y + 15.0)
    tab.finger_up()
    wait(600ms)
  }

  expect chart_on(tab) == first_clues[..5] + [Text("o.....o.")]
}

test "on a phone, a refused Carry blinks says so beside the button, and moves nothing" {
  tab = open_blank_tab()
  tab.add_touch_screen()
  tab.resize(each(320, 360, 390), 800)
  tab.visit("/")
  for (watcher, target) in [("Dev", "Ada"), ("Ben", "Dev"), ("Cleo", "Dev")] {
    watch(tab, watcher, target)
  }

  tab.hover("Carry blinks")
  buttons = tab.bounding_boxes(css(".tools button"))
  expect tab.count(css(".refusal")) == 0
  tab.tap("Carry blinks")
  expect tab.texts(css(".refusal")) == ["Your notes disagree"]
  expect tab.bounding_boxes(css(".tools button")) == buttons
  (words, carry) = (tab.bounding_box(css(".refusal")), buttons[0])
  expect 0.0 <= carry.y <= words.y and words.y + words.height <= min(carry.y + carry.height, 800.0)
  expect not buttons.any(button => button.overlaps(words))
  expect not tab.overflows_horizontally(css("html, .tools, .refusal"))
  tab.tap("Undo")
  expect tab.count(css(".refusal")) == 0
}
