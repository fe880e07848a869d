import test_tabs { BrowserTab, css, wait }
import ./playing {
  Device, Spot, chart_on, draw_first_answer, laptop, middle_of, open_on, phone, press_at, press_on,
  remark_on, saved_text, scroll_to_bottom, scroll_until, solve_first_camp, tally_on, upright_tablet,
}

with test_tabs

test "a second tap on Carry blinks leaves the camp solved, though a square is there by then" {
  tab = open_on(upright_tablet, "/")
  draw_first_answer(tab)
  scroll_to_bottom(tab)
  spot = middle_of(tab.bounding_box("Carry blinks"))
  press_at(tab, upright_tablet, spot)
  wait(500ms)
  press_at(tab, upright_tablet, spot)
  expect tally_on(tab)[2] == "48 of 48" and remark_on(tab)[0].starts_with("Solved!")
  expect tab.is_visible("Pause") and tab.count(css(".waiting")) > 0
  expect tab.bounding_box(css(".map")).y >= 0.0
  wait(2s)
  press_on(tab, upright_tablet, css("#square-3-0"))
  expect chart_on(tab)[3] == ".*ooo*o*"
}

// All that a press could change, apart from the beat, which only Pause holds.
fn state_of(tab: BrowserTab) -> (Text, Text?, Int, Bool, Bool) {
  (
    tab.address(),
    saved_text(tab),
    tab.count(css("[aria-pressed=true], dialog")),
    tab.is_visible("Pause"),
    tab.is_focused("Camp number"),
  )
}

// Takes back a solve, so that one press of this control solves the first camp again.
fn leave_one_press(tab: BrowserTab, control: Str) {
  match control {
    "Watch Ada" => {
      tab.click("Finn's tent")
      tab.press("m")
      for label in ["Watch Ada", "Mischief maker"] { tab.click(label) }
    }
    "Mischief maker" => {
      tab.click("Cleo's tent")
      tab.press("m")
    }
    "Redo" => tab.click("Undo")
    else => tab.press_in("Dev, beat 2: lit", "delete")
  }
}

test "whichever press solves the camp, and whatever comes under it, more on that spot do nothing" {
  set_time_limit(120s)
  device = each(
    Device { ..phone, height: 500 },
    Device { ..upright_tablet, height: 700 },
    Device { ..laptop, height: 500 },
  )
  tab = open_on(device, "/")
  solve_first_camp(tab)
  var moves = 0
  for control in [
    "Carry blinks", "Carry them", "Dev, beat 2: blank", "Watch Ada", "Mischief maker", "Redo",
  ] {
    for height in [0.05, 0.4, 0.85] {
      wait(1100ms)
      leave_one_press(tab, control)
      scroll_until(tab, control, height * F64(device.height))
      (spot, map) = (middle_of(tab.bounding_box(control)), tab.bounding_box(css(".map")))
      press_at(tab, device, spot)
      expect remark_on(tab)[0].starts_with("Solved!")
      if tab.bounding_box(css(".map")) == map { continue }
      moves += 1
      state = state_of(tab)
      for (pause, miss) in [(600ms, 0.0), (300ms, 12.0)] {
        wait(pause)
        press_at(tab, device, Spot { x: spot.x + miss, y: spot.y + miss })
        expect state_of(tab) == state
      }
    }
  }

  expect moves >= 9
}

test "only that spot is dead, only for a second, and only if the page moved" {
  way = each("elsewhere", "later", "by key", "unmoved")
  device = if way == "unmoved" { Device { ..upright_tablet, height: 1700 } } else { upright_tablet }
  tab = open_on(device, "/")
  solve_first_camp(tab)
  wait(2s)
  leave_one_press(tab, "Dev, beat 2: blank")
  scroll_to_bottom(tab)
  spot = middle_of(
    tab.bounding_box(if way == "unmoved" { "Dev, beat 2: blank" } else { "Carry blinks" })
  )
  press_at(tab, device, spot)
  expect tally_on(tab)[2] == "48 of 48"
  wait(if way == "later" { 1050ms } else { 400ms })
  match way {
    "elsewhere" => press_on(tab, device, css("#square-3-1"))
    "by key" => {
      press_at(tab, device, spot)
      tab.press_in(css("#square-3-0"), "enter")
    }
    else => press_at(tab, device, spot)
  }

  expect chart_on(tab)[3] == if way is "later" | "by key" { ".*ooo*o*" } else { "ooooo*o*" }
}
