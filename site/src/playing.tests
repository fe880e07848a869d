// What the page tests share. Most of them play the first Cub camp, whose map and answer are these.
//
//   Cleo             Finn     Dev and Finn watch Ada.
//    | \           /  |       Ben watches Dev, and Edie watches Finn.
//    |  Dev --- Ada   |       Cleo watches Ben, and swaps.
//    | /           \  |
//   Ben              Edie
import test_tabs { BoundingBox, BrowserTab, css, open_blank_tab }

pub const first_clues: List<Text> = [
  "*ooo*o*o", "*.......", "....*..o", "..o.....", "..*.o...", "......o.",
]

table symbol_for(blink: Str) -> Str {
  "lit"  => "*"
  "dark" => "o"
  else   => "."
}

// Reads the chart from the screen, with "*" for lit, "o" for dark and "." for blank.
pub fn chart_on(tab: BrowserTab) -> List<Text> {
  List.filled_by(tab.count(css("tbody tr")), tent => {
    blinks =
      List.filled_by(8, beat => tab.attribute(css("#square-{tent}-{beat} .bulb"), "data-blink"))
    blinks.map(blink => Text(symbol_for(blink else ""))).join("")
  })
}

// Reads what each tent shows on the map, in the same symbols.
pub fn tents_on(tab: BrowserTab) -> Text {
  blinks = List.filled_by(
    tab.count(css(".tent")),
    tent => tab.attribute(css("#tent-{tent}"), "data-blink"),
  )
  blinks.map(blink => Text(symbol_for(blink else ""))).join("")
}

// The names of the tents that are shaded on the map.
pub fn shaded_on(tab: BrowserTab) -> List<Text> {
  var shaded = List<Text>()
  for tent, name in tab.texts(css(".name-tag")) {
    if tab.count(css("#shading-{tent}")) == 1 { shaded.push(name) }
  }

  shaded
}

pub fn drag_arrow(tab: BrowserTab, watcher: Str, target: Str) {
  tab.drag("{watcher}'s tent", "{target}'s tent")
}

// The counselor's title, and then each of her lines.
pub fn remark_on(tab: BrowserTab) -> List<Text> { tab.texts(css(".words > *")) }

pub fn offers_on(tab: BrowserTab) -> List<Text> { tab.texts(css(".counselor .primary")) }

// The squares of the chart that have this ring, as "Ada, beat 4: dark".
pub fn ringed(tab: BrowserTab, ring: Str) -> List<Text> {
  var squares = List<Text>()
  for tent in 0..tab.count(css("tbody tr")) {
    for beat in 0..8 {
      square = "#square-{tent}-{beat}"
      if tab.attribute(css("{square} .bulb"), "data-ring") == ring {
        squares.push(tab.name_of(css(square)))
      }
    }
  }

  squares
}

pub fn watch(tab: BrowserTab, watcher: Str, target: Str) {
  tab.click("{watcher}'s tent")
  tab.click("Watch {target}")
}

pub fn watch_all(tab: BrowserTab, arrows: [(Str, Str)]) {
  for (watcher, target) in arrows { watch(tab, watcher, target) }
}

pub fn cross_off(tab: BrowserTab, watcher: Str, target: Str) {
  tab.click("{watcher}'s tent")
  tab.click("Cross off {target}")
}

pub fn cross_off_all(tab: BrowserTab, crosses: [(Str, Str)]) {
  for (watcher, target) in crosses { cross_off(tab, watcher, target) }
}

// The names of the neighbors that are crossed off for this tent, which it picks.
pub fn crosses_of(tab: BrowserTab, watcher: Str) -> List<Text> {
  tab.click("{watcher}'s tent")
  tab.texts(css(".crossed-off .name"))
}

// The chart's last column, for everyone but the sender.
pub fn watches_on(tab: BrowserTab) -> Text { tab.texts(css(".watched"))[1..].join(", ") }

pub fn tally_on(tab: BrowserTab) -> List<Text> { tab.texts(css(".tally dd")) }

// After this, Carry blinks solves it.
pub fn draw_first_answer(tab: BrowserTab) {
  watch_all(tab, [
    ("Dev", "Ada"), ("Finn", "Ada"), ("Ben", "Dev"), ("Edie", "Finn"), ("Cleo", "Ben"),
  ])
  tab.click("Mischief maker")
}

pub fn solve_first_camp(tab: BrowserTab) {
  draw_first_answer(tab)
  tab.click("Carry blinks")
}

// Players' browsers hold their notes under this key. It isn't imported from the page, so that a
// change to it there fails the tests.
const storage_key = "who-watches-which-tent"

pub fn saved_text(tab: BrowserTab) -> Text? { tab.stored(:local, storage_key) }

// The copy of a saved text that the page couldn't read in full.
pub fn unread_text(tab: BrowserTab) -> Text? { tab.stored(:local, "{storage_key}.unread") }

// Saves as another tab would. A tab that's frozen doesn't hear of it.
pub fn save_elsewhere(tab: BrowserTab, text: Str, is_heard: Bool = true) {
  tab.store(:local, storage_key, text, is_heard: is_heard)
}

pub data Device { width: Int, height: Int, has_touch: Bool }

pub const laptop = Device { width: 1280, height: 800, has_touch: false }
pub const level_tablet = Device { width: 1024, height: 768, has_touch: true }
pub const upright_tablet = Device { width: 800, height: 1280, has_touch: true }
pub const phone = Device { width: 390, height: 800, has_touch: true }

pub fn open_on(device: Device, address: Str) -> BrowserTab {
  tab = open_blank_tab()
  if device.has_touch { tab.add_touch_screen() }
  tab.resize(device.width, device.height)
  tab.visit(address)
  tab
}

pub fn scroll_to_bottom(tab: BrowserTab) { tab.scroll_by(css(".page"), 0, 5000) }

// Scrolls until a target's top is this far down the window, or as near to that as the page goes.
pub fn scroll_until(tab: BrowserTab, target: Str, y: F64) {
  tab.scroll_by(css(".page"), 0, (tab.bounding_box(target).y - y).round())
}

// A point of the window, which stays where it is if the page moves.
pub data Spot { x: F64, y: F64 }

pub fn middle_of(box: BoundingBox) -> Spot {
  Spot { x: box.x + box.width / 2.0, y: box.y + box.height / 2.0 }
}

// `places` has where on the page each panel begins, and the map, the chart, its last row and its
// tools. `click` and `tap` may scroll to their targets, so after those compare just the places.
pub data Layout { scroll: (F64, F64), places: List<(F64, F64)> }

pub fn layout_on(tab: BrowserTab) -> Layout {
  boxes = tab.bounding_boxes(css(".page, main section, .map, table, tbody tr:last-child, .tools"))
  page = boxes[0]
  Layout {
    scroll: (-page.x, -page.y),
    places: boxes[1..].map(box => (box.x - page.x, box.y - page.y)),
  }
}

// Unlike `click` and `tap`, this never scrolls to its target, and presses whatever is there. The
// pointer moves by `slip` before it's lifted.
pub fn press_at(tab: BrowserTab, device: Device, spot: Spot, slip: Spot? = none) {
  page = tab.bounding_box(css(".page"))
  (x, y) = (spot.x - page.x, spot.y - page.y)
  if device.has_touch {
    tab.finger_down(css(".page"), x, y)
    if slip is some(way) { tab.finger_move(css(".page"), x + way.x, y + way.y) }
    tab.finger_up()
  } else {
    tab.point_at(css(".page"), x, y)
    tab.pointer_down()
    if slip is some(way) { tab.point_at(css(".page"), x + way.x, y + way.y) }
    tab.pointer_up()
  }
}

// Presses the middle of a target where it stands.
pub fn press_on(tab: BrowserTab, device: Device, target: Str) {
  spot = middle_of(tab.bounding_box(target))
  expect 0.0 <= spot.y < F64(device.height)
  press_at(tab, device, spot)
}
