import test_tabs { BrowserTab, css, open_tab }
import ../names { name_of }
import ../playing {
  Device, Spot, cross_off, drag_arrow, laptop, middle_of, open_on, phone, press_at, press_on,
  remark_on, ringed, saved_text, solve_first_camp,
}
import ../rules/puzzle { generate }

with test_tabs

test "the map has the camp's tents and trees, and a line for each open view" {
  (tab, camp) = (open_tab("/"), generate(:cub, 1).camp)
  expect tab.texts(css(".name-tag")) == ["Ada", "Ben", "Cleo", "Dev", "Edie", "Finn"]
  expect tab.count(css(".tree")) == camp.trees.size
  expect 2 * tab.count(css(".view")) == camp.views.sum(view => view.size)
  tab.click("Dev's tent")
  expect tab.count(css(".view.chosen")) == camp.views[3].size
}

test "each tree is drawn where it blocks, each tent where it stands, and each dotted line between two" {
  (tab, camp) = (open_tab("/?level=scout&camp=1"), generate(:scout, 1).camp)
  trees = camp.trees.map(tree => {
    ".tree[transform='translate({tree.center.x} {tree.center.y}) scale({F64(tree.radius) / 10.0})']"
  })

  expect tab.count(css(trees.join(", "))) == camp.trees.size
  for tent, from in camp.tents {
    expect tab.attribute(css("#tent-{tent}"), "transform") == "translate({from.x} {from.y})"
    for to in camp.views[tent].filter(other => other > tent).map(other => camp.tents[other]) {
      expect tab.count(css(".view[x1='{from.x}'][y1='{from.y}'][x2='{to.x}'][y2='{to.y}']")) == 1
    }
  }
}

test "dragging draws an arrow from the watcher to the watched, and a second drag moves it" {
  tab = open_tab("/")
  drag_arrow(tab, "Dev", "Ada")

  // Dev is at (278, 298), Ada at (533, 309) and Cleo at (85, 116).
  expect tab.attribute(css("#arrow-3"), "transform") == "translate(278 298) rotate(2.5)"
  expect tab.attribute(css("#arrow-3 .head"), "d") == "M211 0l-19-9l4 9l-4 9z"
  drag_arrow(tab, "Dev", "Cleo")
  expect tab.attribute(css("#arrow-3"), "transform") == "translate(278 298) rotate(-136.7)"
  expect tab.count(css(".arrow")) == 1
}

test "a rejected arrow comes with the beats that rule it out" {
  tab = open_tab("/")
  drag_arrow(tab, "Edie", "Ada")
  expect remark_on(tab) == [
    "Edie can't be watching Ada",
    "Ada is dark on beat 4, then Edie is dark on beat 5: the same.",
    "Ada is dark on beat 2, then Edie is lit on beat 3: the opposite.",
    "Nobody both copies and swaps.",
  ]
  expect ringed(tab, "same") == ["Ada, beat 4: dark", "Edie, beat 5: dark"]
  expect ringed(tab, "opposite") == ["Ada, beat 2: dark", "Edie, beat 3: lit"]
  expect tab.count(css("[data-kind=rejected]")) == 1 and tab.is_disabled("Undo")
  tab.click("Ben's tent")
  expect tab.count(css(".arrow")) == 0 and ringed(tab, "same") == []
}

test "evidence says when it rests on the player's own blink, even round the end of the chart" {
  tab = open_tab("/")
  tab.click("Dev, beat 1: blank")
  drag_arrow(tab, "Dev", "Ada")
  expect remark_on(tab)[2]
    == "Ada is dark on beat 8, then Dev is lit on beat 1 (your blink): the opposite."
}

test "an arrow through a tree, round a loop or from the sender is rejected too" {
  tab = open_tab("/")
  drag_arrow(tab, "Ben", "Ada")
  expect remark_on(tab)[1] == "{tab.count(css(".in-the-way"))} trees are in the way."
  drag_arrow(tab, "Ada", "Dev")
  expect remark_on(tab)[1].starts_with("Ada sends the message, and watches nobody.")
  drag_arrow(tab, "Cleo", "Ben")
  drag_arrow(tab, "Ben", "Dev")
  drag_arrow(tab, "Dev", "Cleo")
  expect remark_on(tab)[1] == "Your arrows already run Cleo → Ben → Dev."
  expect tab.count(css("#arrow-3")) == 0
}

test "the trees that light up are those between the two tents" {
  (tab, camp) = (open_tab("/"), generate(:cub, 1).camp)
  drag_arrow(tab, "Ben", "Ada")
  between = camp.trees.filter(tree => tree.blocks(camp.tents[1], camp.tents[0]))
  lit = between.map(tree => ".in-the-way[transform^='translate({tree.center.x} {tree.center.y})']")
  expect tab.count(css(lit.join(", "))) == between.size
  expect tab.count(css(".in-the-way")) == between.size
}

test "a drag that ends on the grass, or off the map, draws nothing" {
  tab = open_tab("/")
  for (target, x, y) in [(css(".map"), 350.0, 30.0), (css("h1"), 5.0, 5.0)] {
    tab.point_at("Dev's tent", 40, 40)
    tab.pointer_down()
    tab.point_at(target, x, y)
    expect tab.count(css("[data-kind=held]")) == 1
    tab.pointer_up()
    expect tab.count(css(".arrow")) == 0
  }
}

test "a drag that comes back to where it began only picks the tent" {
  tab = open_on(laptop, "/")
  tab.point_at("Dev's tent", 40, 40)
  tab.pointer_down()
  tab.point_at("Ada's tent", 40, 40)
  held = css("[data-kind=held]")
  expect tab.attribute(held, "transform") == "translate(278 298) rotate(2.5)"
  tab.point_at("Dev's tent", 47, 47)
  expect tab.count(held) == 0
  tab.pointer_up()
  expect tab.is_visible("Who is Dev watching?")
  expect tab.count(css(".arrow")) == 0 and tab.is_disabled("Undo")
}

test "Escape calls off a drag" {
  tab = open_tab("/")
  tab.point_at("Dev's tent", 40, 40)
  tab.pointer_down()
  tab.point_at("Ada's tent", 40, 40)
  tab.press("escape")
  tab.pointer_up()
  expect tab.count(css(".arrow")) == 0
}

test "a finger draws an arrow, unless the browser takes the touch away" {
  tab = open_on(Device { ..laptop, has_touch: true }, "/")
  tab.finger_down("Dev's tent", 30, 30)
  tab.finger_move("Ada's tent", 30, 30)
  tab.cancel_touch()
  expect tab.count(css(".arrow")) == 0
  tab.finger_down("Dev's tent", 30, 30)
  tab.finger_move("Ada's tent", 30, 30)
  tab.finger_up()
  expect tab.count(css("#arrow-3")) == 1
}

test "going Back to a smaller camp in the middle of a drag lets go of the arrow" {
  tab = open_tab("/")
  tab.click("Ranger")
  tab.point_at("Juno's tent", 40, 40)
  tab.pointer_down()
  tab.point_at("Ada's tent", 40, 40)
  tab.back()
  tab.pointer_up()
  expect tab.count(css(".arrow")) == 0 and tab.count(css(".tent")) == 6
}

test "a cross is on its line, at the watcher's end only, and an arrow the other way stops short of it" {
  tab = open_tab("/")
  tab.resize(each(390, 1280), 800)
  cross_off(tab, "Dev", "Ben")
  expect tab.name_of(css(".cross")) == "Dev → Ben is crossed off"
  (dev, ben) =
    (middle_of(tab.bounding_box("Dev's tent")), middle_of(tab.bounding_box("Ben's tent")))
  cross = middle_of(tab.bounding_box(css(".cross")))
  (across, down) = ((cross.x - dev.x) / (ben.x - dev.x), (cross.y - dev.y) / (ben.y - dev.y))
  expect 0.1 < across < 0.35 and (across - down).abs() < 0.02
  drag_arrow(tab, "Ben", "Dev")
  head = middle_of(tab.bounding_box(css("#arrow-1 .head")))
  expect (head.x - dev.x) / (ben.x - dev.x) > across + 0.05
}

test "crosses leave the map with its lines, once the camp is solved" {
  tab = open_tab("/")
  cross_off(tab, "Dev", "Ben")
  solve_first_camp(tab)
  expect remark_on(tab)[0].starts_with("Solved!") and tab.count(css(".cross")) == 0
  tab.click("Undo")
  expect tab.count(css(".cross")) == 1
}

test "on a small phone, a tap on the end of a tent's name tries no arrow to the tent beside it" {
  device = Device { ..phone, width: 320 }
  tab = open_on(device, "/?level=ranger&camp=32")
  for label in ["Hana's tent", "Mischief maker", "Ada's tent"] { tab.click(label) }

  tag = tab.bounding_boxes(css(".name-tag"))[7]
  for x in [tag.x + 3.0, tag.x + tag.width - 3.0] {
    press_at(tab, device, Spot { x, y: tag.y + tag.height - 3.0 })
    expect tab.is_visible("Who is Hana watching?") and tab.count(css(".arrow")) == 0
  }
}

test "a press on a tent picks it, and drops a camp's number that was typed but not entered" {
  device = each(laptop, phone)
  tab = open_on(device, "/")
  tab.type("Camp number", "25")
  press_on(tab, device, "Dev's tent")
  expect tab.address() == "/?level=cub&camp=1" and tab.value("Camp number") == "1"
  expect tab.is_visible("Who is Dev watching?")
}

// Spots just inside a tent's rim, and inside the round corners of its name.
fn edges_of(tab: BrowserTab, tent: Int) -> List<Spot> {
  button = tab.bounding_boxes(css(".tent-button"))[tent]
  tag = tab.bounding_boxes(css(".name-tag"))[tent]
  Spot { x, y } = middle_of(button)
  (radius, inset) = (button.width / 2.0 - 2.0, tag.height / 4.5)
  [
    Spot { x, y: y - radius },
    Spot { x: x - radius, y },
    Spot { x: x + radius, y },
    Spot { x: tag.x + inset, y: tag.y + tag.height - inset },
    Spot { x: tag.x + tag.width - inset, y: tag.y + tag.height - inset },
  ]
}

test "a press on any part of any tent only picks it, even if the pointer slips" {
  set_time_limit(120s)
  (device, camp) = each((Device { ..phone, width: 320 }, 32), (laptop, 55))
  address = "/?level=ranger&camp={camp}"
  tab = open_on(device, address)
  tab.click("Pause")
  for tent in 0..10 {
    // A mask makes the name as wide as it gets.
    tab.click("{name_of(tent)}'s tent")
    tab.press("m")
    notes = saved_text(tab)
    for at, spot in edges_of(tab, tent) {
      tab.press("escape")
      if at == tent % 5 { tab.type("Camp number", "7") }
      press_at(tab, device, spot, slip: Spot { x: if at % 2 == 0 { 4.0 } else { -4.0 }, y: 4.0 })
      expect tab.texts(css("[aria-pressed=true] .name-tag")) == [name_of(tent)]
      expect tab.count(css(".arrow")) == 0 and tab.address() == address
    }

    expect saved_text(tab) == notes
  }
}
