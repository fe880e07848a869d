import random
import test_tabs { BrowserTab, css, open_tab }
import ../playing {
  Device, chart_on, cross_off, cross_off_all, first_clues, layout_on, level_tablet, offers_on,
  open_on, phone, remark_on, ringed, scroll_until, tally_on, watch, watches_on,
}
import ../rules/level { Level }

with test_tabs

fn blip(tab: BrowserTab, strip: Str, column: Int) -> Text {
  tab.name_of(css("{strip} .blip:nth-of-type({column + 1})"))
}

test "the lookout lists the tents in view, each slid along by a beat" {
  tab = open_tab("/")
  tab.click("Edie's tent")
  expect tab.texts(css(".strip .name")) == ["Edie", "Ada", "Finn"]
  expect [blip(tab, ".own", 3), blip(tab, "#strip-0", 3)] == ["Beat 3: lit", "Beat 2: dark"]
  expect [blip(tab, ".own", 1), blip(tab, "#strip-0", 1)] == ["Beat 1: blank", "Beat 8: dark"]
  tab.click("Ada's tent")
  expect tab.count(css(".strip")) == 0
}

test "Watch draws an arrow, and pressing it again erases that" {
  tab = open_tab("/")
  watch(tab, "Edie", "Finn")
  expect tab.texts(css(".watched")) == ["sender", "2 left", "2 left", "3 left", "Finn", "2 left"]
  expect tally_on(tab) == ["1 of 5", "0 of 1", "15 of 48"]
  tab.click("Watch Finn")
  expect tab.count(css(".arrow")) == 0 and tally_on(tab)[0] == "0 of 5"
}

test "moving or erasing an arrow leaves the tent's mark, and the other notes, alone" {
  tab = open_tab("/")
  watch(tab, "Edie", "Finn")
  tab.click("Ben, beat 2: blank")
  watch(tab, "Cleo", "Dev")
  tab.click("Mischief maker")
  tab.click("Watch Ben")
  expect tab.texts(css(".watched")) == ["sender", "2 left", "Ben", "3 left", "Finn", "2 left"]
  expect tab.is_checked("Mischief maker") and tally_on(tab) == ["2 of 5", "1 of 1", "16 of 48"]
  tab.click("Watch Ben")
  expect tab.is_checked("Mischief maker") and tally_on(tab) == ["1 of 5", "1 of 1", "16 of 48"]
}

test "blinks are carried along an arrow both ways, as one step" {
  tab = open_tab("/")
  expect tab.is_disabled("Carry blinks")
  watch(tab, "Edie", "Finn")
  tab.click("Carry blinks")
  expect chart_on(tab)[4..] == ["..*.o..o", ".*.o..o."]
  expect tally_on(tab)[2] == "18 of 48" and tab.is_disabled("Carry blinks")
  tab.click("Undo")
  expect chart_on(tab) == first_clues
}

test "an arrow that only fits a mischief maker says so, and the mark can be made and taken off" {
  tab = open_tab("/")
  watch(tab, "Cleo", "Ben")
  tab.click("Ben, beat 4: blank")
  tab.click("Ben, beat 4: lit")
  expect remark_on(tab) == [
    "If that arrow and your blink are right, Cleo is a mischief maker",
    "Ben is dark on beat 4 (your blink), then Cleo is lit on beat 5: the opposite.",
  ]
  expect tab.attribute(css("#arrow-2"), "data-kind") == "clashing"
    and tab.is_disabled("Carry blinks")
  tab.click("Mark Cleo")
  expect tab.attribute(css("#arrow-2"), "data-kind") == "swaps" and tab.is_checked("Mischief maker")
  expect tally_on(tab)[1] == "1 of 1" and tab.count(css(".mask")) == 2
  tab.click("Mischief maker")
  expect tally_on(tab)[1] == "0 of 1" and tab.count(css(".mask")) == 0
}

test "an arrow that later blinks rule out is flagged with those beats" {
  tab = open_tab("/")
  watch(tab, "Cleo", "Dev")
  watch(tab, "Dev", "Ada")
  tab.click("Dev, beat 4: blank")
  tab.click("Dev, beat 7: blank")
  expect remark_on(tab)[0] == "Dev → Ada clashes with your blinks"
  tab.click("Cleo's tent")
  expect remark_on(tab)[0] == "Cleo → Dev clashes with your blinks"
  expect ringed(tab, "same") == ["Cleo, beat 5: lit", "Dev, beat 4: lit"]
  expect tab.count(css("[data-kind=clashing]")) == 2
}

test "the numbers of the squares that a hint rings are clear of the rings" {
  tab = open_tab("/?level=ranger&camp=7")
  tab.resize(each(390, 1280), 800)
  tab.click("Hint")
  tab.click("Show me")
  blips = ":is(.own, #strip-1) .blip:has([data-ring])"
  expect tab.is_visible("Who is Dev watching?")
  expect tab.texts(css("{blips} small")) == ["1", "6", "8", "8"]
  rings = tab.bounding_boxes(css("{blips} .bulb"))
  for number in tab.bounding_boxes(css("{blips} small")) {
    expect not rings.any(ring => ring.overlaps(number))
  }
}

test "at any width, each number is large, in sight and clear of every square, for any tent" {
  set_time_limit(120s)
  tab = open_on(Device { ..phone, width: each(320, 390, 700, 1280) }, "/?level=ranger&camp=7")
  for tent in 1..10 {
    tab.click("{name_of(tent)}'s tent")
    panel = tab.bounding_box(css(".study"))
    squares = tab.bounding_boxes(css(".blip .bulb"))
    numbers = tab.bounding_boxes(css(".blip small"))
    expect numbers.size == squares.size and numbers.size >= 24
    for at, number in numbers {
      square = squares[at]
      expect number.height >= 13.0 and number.width >= 7.0
      expect not squares.any(other => other.overlaps(number))
      expect square.x <= number.x and number.x + number.width <= square.x + square.width
      expect max(number.y + number.height, square.y + square.height) <= panel.y + panel.height
    }
  }
}

test "a cross goes one way, and is undone, saved and cleared like other notes" {
  tab = open_tab("/")
  (uncrossed, crossed) =
    ("2 left, 2 left, 3 left, 2 left, 2 left", "2 left, 2 left, 2 left, 2 left, 2 left")
  expect watches_on(tab) == uncrossed
  cross_off(tab, "Dev", "Ben")
  expect watches_on(tab) == crossed and tab.texts(css(".crossed-off .name")) == ["Ben"]
  tab.click("Undo")
  expect watches_on(tab) == uncrossed and tab.count(css(".crossed-off")) == 0
  tab.click("Redo")
  tab.reload()
  tab.click("Ben's tent")
  expect watches_on(tab) == crossed and tab.count(css(".crossed-off")) == 0
  if each(true, false) { tab.click("Start over") } else { cross_off(tab, "Dev", "Ben") }
  tab.reload()
  expect watches_on(tab) == uncrossed
}

test "a cross erases its arrow and an arrow lifts its cross, each in one step that keeps the blinks" {
  tab = open_tab("/")
  watch(tab, "Dev", "Ada")
  tab.click("Carry blinks")
  for (label, shown) in [
    ("Cross off Ada", "2 left"), ("Undo", "Ada"), ("Redo", "2 left"), ("Watch Ada", "Ada"),
    ("Undo", "2 left"),
  ] {
    tab.click(label)
    expect tab.texts(css(".watched"))[3] == shown and tally_on(tab)[2] == "22 of 48"
    expect tab.count(css(".crossed-off")) == if shown == "Ada" { 0 } else { 1 }
  }
}

test "on a phone, a finger can watch or cross off five neighbors or trace back, and the chart stays put" {
  set_time_limit(120s)
  tab = open_on(Device { ..phone, width: each(320, 390) }, "/?level=ranger&camp=7")
  tab.tap("Ivo's tent")
  places = layout_on(tab).places
  buttons = tab.bounding_boxes(css(".strip button"))
  for button in buttons {
    expect button.width >= 44.0 and button.height >= 44.0
    expect buttons.count(other => other.overlaps(button)) == 1
  }

  for at, name in ["Ada", "Dev", "Finn", "Gus", "Juno"] {
    tab.tap("Watch {name}")
    is_drawn = tab.texts(css(".watched"))[8] == name
    expect is_drawn or remark_on(tab)[0] == "Ivo can't be watching {name}"
    expect layout_on(tab).places == places
    tab.tap("Cross off {name}")
    expect tab.texts(css(".watched"))[8] == "{4 - at} left" and layout_on(tab).places == places
    tab.tap("Trace back")
    expect tab.count(css(".counselor[data-tone=calm]")) == 0 and layout_on(tab).places == places
    expect not tab.overflows_horizontally(css("html, .study, .strip button"))
  }
}

// A square of the lookout, as it's drawn.
data Shown { name: Text, beat: Int, blink: Text, ring: Text? }

// The picked tent's row, and then each neighbor's.
fn lookout_on(tab: BrowserTab) -> List<List<Shown>> {
  var rows = List<List<Shown>>()
  for row, name in tab.texts(css(".strip .name")) {
    rows.push(List.filled_by(8, column => {
      bulb = css(".strip:nth-of-type({row + 1}) .blip:nth-of-type({column + 2}) .bulb")
      Shown {
        name,
        beat: if row == 0 { column + 1 } else { (column + 7) % 8 + 1 },
        blink: tab.attribute(bulb, "data-blink") else "",
        ring: tab.attribute(bulb, "data-ring"),
      }
    }))
  }

  rows
}

// The lookout's ringed squares, as "Ada 4 same".
fn rings_on(tab: BrowserTab) -> List<Text> {
  lookout_on(tab).flat_map(row => row.filter_map(it => Text("{it.name} {it.beat} {try it.ring}")))
}

test "the signs for another tent's rejected arrow are on the chart, and not in the lookout" {
  tab = open_tab("/")
  cross_off_all(tab, [("Edie", "Finn"), ("Dev", "Ben"), ("Dev", "Cleo")])
  tab.click("Draw last arrows")
  expect ringed(tab, "same") == ["Ada, beat 4: dark", "Edie, beat 5: dark"]
  expect ringed(tab, "opposite") == ["Ada, beat 2: dark", "Edie, beat 3: lit"]
  expect tab.is_visible("Who is Dev watching?") and rings_on(tab) == []
  watch(tab, "Edie", "Ada")
  expect rings_on(tab) == ["Edie 3 opposite", "Edie 5 same", "Ada 2 opposite", "Ada 4 same"]
}

test "a red arrow's signs are only in its own tent's lookout, but a wrong blink is ringed in any" {
  tab = open_tab("/")
  watch(tab, "Ben", "Cleo")
  expect rings_on(tab) == ["Ben 1 opposite", "Cleo 8 opposite"]
  tab.click(each("Dev's tent", "Cleo's tent"))
  expect remark_on(tab)[0] == "If that arrow is right, Ben is a mischief maker"
  expect ringed(tab, "opposite") == ["Ben, beat 1: lit", "Cleo, beat 8: dark"]
  expect rings_on(tab) == []
  for label in ["Start over", "Dev, beat 1: blank", "Ben's tent", "Hint"] { tab.click(label) }

  expect ringed(tab, "wrong") == ["Dev, beat 1: lit"] and rings_on(tab) == ["Dev 1 wrong"]
}

test "blinks that disagree are ringed in the lookout too" {
  tab = open_tab("/")
  watch(tab, "Cleo", "Dev")
  watch(tab, "Dev", "Ada")
  tab.click("Carry blinks")
  expect rings_on(tab) == ["Ada 3 disputed", "Cleo 5 disputed"]
}

fn is_compared(square: Shown) -> Bool { square.ring is some("same" | "opposite" | "both") }

// Each of a neighbor's signs has to be true of the picked tent's square above it, which has the
// same sign, or a plain ring if it has earned both.
fn expect_true_signs(rows: [List<Shown>]) {
  for column, own in rows[0] {
    compared = rows[1..].map(row => row[column]).filter(is_compared)
    expect is_compared(own) == not compared.is_empty()
    for other in compared {
      expect own.blink != "blank" and other.blink != "blank"
      expect other.ring == if other.blink == own.blink { "same" } else { "opposite" }
      expect own.ring == if compared.all(it => it.ring == other.ring) { other.ring } else { "both" }
    }
  }
}

test "whatever is played, every = and ≠ in a lookout is true of the two squares that it lines up" {
  set_time_limit(120s)
  level = each(Level.all)
  tab = open_tab("/?level={level.name}&camp=7")
  tab.click("Pause")
  var rng = random.new(level.tents), signed_lookouts = 0
  for step in 0..90 {
    // Hints explain nothing while there's a mistake.
    if step % 15 == 0 { tab.click("Start over") }
    tent = 1 + rng.below(level.tents - 1)
    tab.click("{name_of(tent)}'s tent")
    neighbors = tab.texts(css(".strip:not(.own) .name"))
    neighbor = neighbors[rng.below(neighbors.size)]
    match rng.below(6) {
      0 => tab.click("Watch {neighbor}")
      1 => tab.click("Cross off {neighbor}")
      2 => tab.press_in(css("#square-{tent}-{rng.below(8)}"), "enter")
      3 => tab.press("d")
      4 => {
        tab.press("h")
        if offers_on(tab) == ["Show me"] { tab.click("Show me") }
      }
      else => {}
    }

    if tab.count(css(".strip [data-ring]")) == 0 { continue }
    expect_true_signs(lookout_on(tab))
    signed_lookouts += 1
  }

  expect signed_lookouts >= 5
}

test "the room that's kept for the tallest lookout and for a notice is enough for the styles" {
  tab = open_on(each(Device { ..phone, width: 320 }, level_tablet), "/?level=ranger&camp=7")
  room = tab.bounding_box(css(".study"))
  watch(tab, "Juno", "Ivo")
  tab.click("Ivo's tent")
  scroll_until(tab, css(".study"), 0.0)
  tab.click("Watch Juno")
  expect tab.count(css(".strip .watch")) == 5
  expect tab.bounding_box(css(".study > section")).height <= room.height
  (button, notice) = (tab.bounding_box("Watch Juno"), tab.bounding_box(css(".rejection")))
  expect notice.y > button.y + button.height
  expect notice.y + notice.height <= button.y + button.height + notice_height
}
