// The notices that stand by Watch, Draw last arrows and Carry blinks when a move is refused.
import test_tabs { BoundingBox, BrowserTab, css, wait }
import ./playing {
  Device, Spot, cross_off, cross_off_all, laptop, level_tablet, middle_of, open_on, phone, press_at,
  press_on, remark_on, scroll_to_bottom, scroll_until, tally_on, watch, watch_all,
}

with test_tabs

fn notices_on(tab: BrowserTab) -> List<Text> { tab.texts(css(".rejection, .refusal")) }

// A button shrinks about its middle for a moment as it's pressed.
fn place_of(box: BoundingBox) -> Text {
  "{middle_of(box).x.to_fixed(1)}, {middle_of(box).y.to_fixed(1)}"
}

// Presses a Watch that's rejected. The notice has to be whole and in the window, and neither move
// nor cover a button or a square.
fn expect_notice(tab: BrowserTab, device: Device, spot: Spot, reason: Str) {
  things = css(".tent-button, .notebook :is(button, label, .bulb)")
  boxes = tab.bounding_boxes(things)
  press_at(tab, device, spot)
  expect notices_on(tab) == ["Arrow rejected for {reason}"]
  expect tab.bounding_boxes(things).map(place_of) == boxes.map(place_of)
  (notice, panel) = (tab.bounding_box(css(".rejection")), tab.bounding_box(css(".study > section")))
  expect 0.0 <= notice.y
    and notice.y + notice.height <= min(F64(device.height), panel.y + panel.height)
  expect not boxes.any(box => box.overlaps(notice))
  expect not tab.overflows_horizontally(css("html, .study, .rejection"))

  // This fails if anything is drawn over it.
  tab.hover(css(".rejection"))
}

test "on a phone, a Watch that would make a loop says so in sight, until the next move" {
  tab = open_on(phone, "/?level=ranger&camp=7")
  watch(tab, "Juno", "Ivo")
  tab.tap("Ivo's tent")
  scroll_until(tab, css(".study"), 0.0)
  expect_notice(tab, phone, middle_of(tab.bounding_box("Watch Juno")), "a loop")
  wait(1m)
  expect tally_on(tab)[0] == "1 of 9" and notices_on(tab).size == 1
  tab.tap("Cross off Gus")
  expect notices_on(tab) == []
}

test "on a phone, a Watch that beats rule out says so in sight, and one that's accepted doesn't" {
  tab = open_on(phone, "/")
  tab.tap("Edie's tent")
  scroll_to_bottom(tab)
  expect_notice(tab, phone, middle_of(tab.bounding_box("Watch Ada")), "its beats")
  press_on(tab, phone, "Watch Finn")
  expect tally_on(tab)[0] == "1 of 5" and notices_on(tab) == []
}

test "wherever a rejected Watch is in the window, even half out of it, its notice can be read" {
  set_time_limit(120s)
  device = each(
    Device { ..phone, width: 320, height: 300 },
    Device { ..phone, height: 300 },
    Device { ..laptop, width: 700, height: 300 },
    Device { ..level_tablet, height: 120 },
  )
  tab = open_on(device, "/")
  watch(tab, "Ben", "Dev")
  watch(tab, "Cleo", "Dev")
  tab.click("Dev, beat 1: blank")
  tab.click("Dev's tent")
  (bottom, height) = (F64(device.height), tab.bounding_box("Watch Ada").height)
  for y in [10.0 - height, 0.0, bottom / 2.0, bottom - height, bottom - 22.0, bottom - 10.0] {
    for (name, reason) in [("Ada", "its beats"), ("Ben", "a loop"), ("Cleo", "a loop")] {
      scroll_until(tab, "Watch {name}", y)
      button = tab.bounding_box("Watch {name}")
      in_sight = (max(button.y, 0.0) + min(button.y + height, bottom)) / 2.0
      expect_notice(tab, device, Spot { ..middle_of(button), y: in_sight }, reason)
    }
  }
}

test "Watch leaves no notice on a wide screen with a mouse, or for a red arrow or a last arrow" {
  device = each(laptop, level_tablet)
  tab = open_on(device, "/")
  watch(tab, "Edie", "Ada")
  expect notices_on(tab).size == if device.has_touch { 1 } else { 0 }
  for label in ["Cross off Finn", "Draw last arrows"] { tab.click(label) }

  expect remark_on(tab)[0] == "Edie can't be watching Ada" and tab.count(css(".rejection")) == 0
  watch(tab, "Dev", "Ada")
  tab.click("Dev, beat 1: blank")
  expect remark_on(tab)[0] == "Dev → Ada clashes with your blinks" and notices_on(tab) == []
}

test "at any width, a refused Carry blinks says so beside the button, and moves nothing" {
  set_time_limit(120s)
  (width, has_touch) = each((320, true), (360, true), (390, true), (1280, true), (1280, false))
  device = Device { width, height: 800, has_touch }
  tab = open_on(device, "/")
  watch_all(tab, [("Dev", "Ada"), ("Ben", "Dev"), ("Cleo", "Dev")])
  tab.hover("Carry blinks")
  buttons = tab.bounding_boxes(css(".tools button"))
  expect tab.count(css(".refusal")) == 0
  press_on(tab, device, "Carry blinks")
  expect notices_on(tab) == ["Your notes disagree"]
  expect tab.bounding_boxes(css(".tools button")) == buttons
  (words, carry) = (tab.bounding_box(css(".refusal")), buttons[0])
  expect 0.0 <= carry.y <= words.y and words.y + words.height <= min(carry.y + carry.height, 800.0)
  expect not buttons.any(button => button.overlaps(words))
  expect not tab.overflows_horizontally(css("html, .tools, .refusal"))
  press_on(tab, device, "Undo")
  expect tab.count(css(".refusal")) == 0
}

test "on a phone, rejected last arrows are counted beside the button, and nothing moves" {
  tab = open_on(Device { ..phone, width: each(320, 390) }, "/")
  cross_off_all(tab, [("Edie", "Finn"), ("Cleo", "Dev"), ("Ben", "Dev")])
  tab.hover("Draw last arrows")
  buttons = tab.bounding_boxes(css(".toolbar button"))
  tab.tap("Draw last arrows")
  expect notices_on(tab) == ["2 arrows were rejected"]
  expect tab.bounding_boxes(css(".toolbar button")) == buttons
  (words, draw) = (tab.bounding_box(css(".refusal")), buttons[0])
  expect 0.0 <= draw.y <= words.y and words.y + words.height <= min(draw.y + draw.height, 800.0)
  expect not draw.overlaps(words) and not tab.overflows_horizontally(css("html, .toolbar"))
  tab.tap("Undo")
  expect tab.count(css(".refusal")) == 0
}

fn drag_by_finger(tab: BrowserTab, watcher: Str, target: Str) {
  tab.finger_down("{watcher}'s tent", 20, 20)
  tab.finger_move("{target}'s tent", 20, 20)
  tab.finger_up()
}

test "a dragged arrow gets a notice for its beats, but not for a tree or for being the sender's" {
  tab = open_on(phone, "/")
  drag_by_finger(tab, "Edie", "Ada")
  expect tab.is_visible("Who is Edie watching?")
  expect tab.texts(css("#strip-0 .rejection")) == ["Arrow rejected for its beats"]
  drag_by_finger(tab, "Ben", "Ada")
  expect remark_on(tab)[1] == "3 trees are in the way." and notices_on(tab) == []
  drag_by_finger(tab, "Ada", "Dev")
  expect remark_on(tab)[0] == "Ada can't be watching Dev" and notices_on(tab) == []
  expect tally_on(tab)[0] == "0 of 5"
}

test "a hint that rules a view out has no notice or dashed arrow, until that Watch is pressed" {
  tab = open_on(phone, "/")
  watch(tab, "Dev", "Ada")
  for label in ["Carry blinks", "Hint"] { tab.tap(label) }

  (hint, dashed) = (remark_on(tab), css("[data-kind=rejected]"))
  expect hint.size == 4 and hint[0] == "The chart rules out Cleo → Dev"
  expect tab.is_visible("Who is Cleo watching?") and tab.count(css(".strip [data-ring]")) == 4
  expect notices_on(tab) == [] and tab.count(dashed) == 0
  tab.tap("Watch Dev")
  expect remark_on(tab) == [Text("Cleo → Dev clashes with your blinks")] + hint[1..]
  expect notices_on(tab) == ["Arrow rejected for its beats"] and tab.count(dashed) == 1
}

test "one rejected arrow has its notice by whichever button tried it, unless there's a mouse and room" {
  device = each(phone, laptop)
  tab = open_on(device, "/")
  cross_off(tab, "Edie", "Finn")
  tab.click("Draw last arrows")
  said = remark_on(tab)
  expect said.last() == "Didn't draw Edie → Ada."
  expect notices_on(tab) == if device == phone { ["1 arrow was rejected"] } else { [] }
  tab.click("Watch Ada")
  expect remark_on(tab) == said[..said.size - 1]
  expect notices_on(tab) == if device == phone { ["Arrow rejected for its beats"] } else { [] }
}

test "a refusal to carry outlasts a press on the picked tent or a beat, but not a change of tent" {
  tab = open_on(phone, "/")
  watch_all(tab, [("Cleo", "Dev"), ("Dev", "Ada")])
  tab.tap("Carry blinks")
  reply = remark_on(tab)
  expect reply[0] == "Your notes disagree" and notices_on(tab) == ["Your notes disagree"]
  for label in ["Dev's tent", "Show beat 5"] {
    tab.tap(label)
    expect remark_on(tab) == reply and notices_on(tab) == ["Your notes disagree"]
  }

  tab.tap("Ben's tent")
  expect remark_on(tab)[0] == "Nothing clashes so far" and notices_on(tab) == []
}
