// That the page fits its window, and that no press moves it.
import random
import test_tabs { BrowserTab, css, open_tab, wait }
import ./playing {
  Device, Spot, chart_on, cross_off_all, drag_arrow, laptop, layout_on, level_tablet, middle_of,
  offers_on, open_on, phone, press_at, press_on, remark_on, scroll_to_bottom, tally_on,
  upright_tablet, watch,
}

with test_tabs

test "at the bottom of a wide page, a click on a tent picks it, and leaves its arrow alone" {
  tab = open_on(laptop, "/?level=ranger&camp=13")
  watch(tab, "Hana", "Finn")
  tab.click("Dev's tent")
  scroll_to_bottom(tab)
  map = tab.bounding_box(css(".map"))
  press_on(tab, laptop, "Hana's tent")
  expect tab.texts(css(".watched"))[7] == "Finn" and tally_on(tab)[0] == "1 of 9"
  expect tab.is_visible("Who is Hana watching?") and tab.bounding_box(css(".map")) == map
}

test "at the bottom of a wide page, a click on a tent draws no arrow, but a drag does" {
  tab = open_on(laptop, "/?level=ranger&camp=36")
  tab.click("Finn's tent")
  scroll_to_bottom(tab)
  press_on(tab, laptop, "Ivo's tent")
  expect tab.is_visible("Who is Ivo watching?") and tally_on(tab)[0] == "0 of 9"
  drag_arrow(tab, "Ivo", "Hana")
  expect tab.texts(css(".watched"))[8] == "Hana"
}

test "at the bottom of a tablet's page, a tap on a tent opens no other camp" {
  tab = open_on(level_tablet, "/?level=ranger&camp=10")
  tab.tap("Ben's tent")
  scroll_to_bottom(tab)
  press_on(tab, level_tablet, "Ada's tent")
  expect tab.address() == "/?level=ranger&camp=10"
  expect tab.attribute("Ada's tent", "aria-pressed") == "true"
}

test "below a long speech, two presses on one spot make a square dark" {
  device = each(laptop, level_tablet)
  tab = open_on(device, "/")
  cross_off_all(tab, [("Ben", "Dev"), ("Cleo", "Dev"), ("Edie", "Finn")])
  tab.click("Draw last arrows")
  scroll_to_bottom(tab)
  (chart, spot) = (tab.bounding_box(css("table")), middle_of(tab.bounding_box(css("#square-5-1"))))
  press_at(tab, device, spot)
  wait(1s)
  press_at(tab, device, spot)
  expect chart_on(tab)[4..] == ["..*.o...", ".o....o."] and tally_on(tab)[2] == "16 of 48"
  expect tab.bounding_box(css("table")) == chart
}

test "at the bottom of a wide page, a name on the chart picks its tent, and the chart stays put" {
  tab = open_on(laptop, "/?level=ranger&camp=7")
  tab.click("Ivo's tent")
  scroll_to_bottom(tab)
  chart = tab.bounding_box(css("table"))
  press_on(tab, laptop, css("th button", text: "Gus"))
  expect tab.is_visible("Who is Gus watching?") and tab.bounding_box(css("table")) == chart
}

const kinds_of_control: List<Text> = [
  ".tent-button", ".player button", ".counselor button", ".name button", ".square",
  ".toolbar button", ".strip .watch", ".strip .cross-off", ".trace, .study label",
]

// A spot on each such control that's in the window, even if only partly.
fn spots_in_sight(tab: BrowserTab, device: Device, selector: Str) -> List<Spot> {
  if tab.count(css(selector)) == 0 { return [] }
  tab.bounding_boxes(css(selector)).filter_map(box => {
    (top, bottom) = (max(box.y, 0.0), min(box.y + box.height, F64(device.height)))
    if bottom - top > 8.0 { Spot { ..middle_of(box), y: (top + bottom) / 2.0 } } else { none }
  })
}

test "however far the page is scrolled, no press moves the map, the chart or the lookout" {
  set_time_limit(120s)
  (device, address) = each(
    (laptop, "/?level=cub&camp=1"),
    (laptop, "/?level=ranger&camp=651"),
    (level_tablet, "/?level=ranger&camp=7"),
    (Device { width: 1100, height: 360, has_touch: false }, "/?level=scout&camp=1"),
    (upright_tablet, "/?level=ranger&camp=13"),
    (Device { ..phone, width: 320, height: 500 }, "/?level=ranger&camp=7"),
  )
  tab = open_on(device, address)
  tab.click("Pause")
  var rng = random.new(device.width), presses = 0
  while presses < 50 {
    scroll_to_bottom(tab)
    if rng.below(2) == 0 {
      depth = layout_on(tab).scroll.1
      tab.scroll_by(css(".page"), 0, -depth * rng.float())
    }

    spots = spots_in_sight(tab, device, kinds_of_control[rng.below(kinds_of_control.size)])
    if spots.is_empty() { continue }
    layout = layout_on(tab)
    press_at(tab, device, spots[rng.below(spots.size)])
    expect layout_on(tab) == layout
    presses += 1
  }
}

test "on a wide page, a speech that's too long for its room can be scrolled to its end" {
  tab = open_on(laptop, "/")
  cross_off_all(tab, [("Ben", "Dev"), ("Cleo", "Dev"), ("Edie", "Finn"), ("Dev", "Ben")])
  for label in ["Cross off Cleo", "Dev, beat 1: blank", "Draw last arrows"] { tab.click(label) }

  scroll_to_bottom(tab)
  (panel, end) = (tab.bounding_box(css(".counselor")), css(".words > :last-child"))
  expect panel.y + panel.height <= 800.0 and tab.bounding_box(end).y > panel.y + panel.height - 30.0
  tab.scroll_by(css(".words"), 0, 5000)
  expect tab.bounding_box(end).y + tab.bounding_box(end).height <= panel.y + panel.height - 12.0
}

fn press_in_place(tab: BrowserTab, labels: [Str], places: [(F64, F64)]) {
  for label in labels {
    if tab.is_enabled(label) { tab.click(label) }
    expect layout_on(tab).places == places
  }
}

// A player presses a square, Watch or Undo several times without looking for it again.
test "at any width, no press moves the chart or a panel, from the first to the ending and back" {
  set_time_limit(120s)
  (width, level, tents) =
    each((320, "ranger", 10), (390, "cub", 6), (700, "scout", 8), (1280, "cub", 6))
  tab = open_tab("/?level={level}&camp=1")
  tab.resize(width, 800)
  tab.click("Pause")
  places = layout_on(tab).places
  for _ in 1..tents {
    press_in_place(tab, ["Hint"], places)
    while offers_on(tab) == ["Cross it off"] {
      press_in_place(tab, ["Cross it off", "Hint"], places)
    }

    press_in_place(tab, ["Show me", "Draw it", "Carry blinks"], places)
  }

  expect remark_on(tab)[0].starts_with("Solved!")
  for label in [
    "Undo", "Ben's tent", "Mischief maker", "Trace back", "Hint", "Ada's tent", "Start over",
  ] {
    tab.click(label)
    expect layout_on(tab).places == places
  }
}

test "the largest camp fits a small phone" {
  tab = open_tab("/?level=ranger&camp=1")
  tab.resize(340, 700)
  tab.click("Hint")
  tab.click("Show me")
  expect not tab.overflows_horizontally(css("html"))
}

fn bottom_of(tab: BrowserTab, selector: Str) -> F64 {
  box = tab.bounding_box(css(selector))
  box.y + box.height
}

test "a small phone shows the whole of a rejection, and of the tallest lookout, without scrolling" {
  tab = open_on(Device { ..phone, width: 340, height: 700 }, "/")
  watch(tab, "Dev", "Ada")
  tab.click("Dev, beat 1: blank")
  expect remark_on(tab).size == 4 and tab.count(css(".strip .watch")) == 3
  expect bottom_of(tab, ".words > :last-child") <= bottom_of(tab, ".words")
  expect bottom_of(tab, ".study > section") <= bottom_of(tab, ".study")
}
