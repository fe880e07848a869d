import test_tabs { css, open_tab, role }
import ./playing { chart_on, first_clues, remark_on, tally_on, watch }
import ./rules/puzzle { generate }

with test_tabs

test "the map has the camp's tents and trees, and a line for each open view" {
  (tab, camp) = (open_tab("/"), generate(:cub, 1).camp)
  expect tab.texts(css(".name-tag")) == ["Ada", "Ben", "Cleo", "Dev", "Edie", "Finn"]
  expect tab.count(css(".tree")) == camp.trees.size
  expect 2 * tab.count(css(".view")) == camp.views.sum(view => view.size)
  tab.click("Dev's tent")
  expect tab.count(css(".view.chosen")) == camp.views[3].size
}

test "each tree is drawn where it blocks, each tent where it stands, and each dotted line between two" {
  (tab, camp) = (open_tab("/?level=scout&camp=1"), generate(:scout, 1).camp)
  trees = camp.trees.map(tree => {
    ".tree[transform='translate({tree.center.x} {tree.center.y}) scale({F64(tree.radius) / 10.0})']"
  })

  expect tab.count(css(trees.join(", "))) == camp.trees.size
  for tent, from in camp.tents {
    expect tab.attribute(css("#tent-{tent}"), "transform") == "translate({from.x} {from.y})"
    for to in camp.views[tent].filter(other => other > tent).map(other => camp.tents[other]) {
      expect tab.count(css(".view[x1='{from.x}'][y1='{from.y}'][x2='{to.x}'][y2='{to.y}']")) == 1
    }
  }
}

test "a square goes from blank to lit to dark, and a clue can't be changed" {
  tab = open_tab("/")
  expect chart_on(tab) == first_clues and tab.count(css(".square .clue")) == 15
  tab.click("Ben, beat 2: blank")
  expect chart_on(tab)[1] == "**......"
  tab.click("Ben, beat 2: lit")
  expect chart_on(tab)[1] == "*o......"
  tab.click("Ben, beat 2: dark")
  tab.press_in("Ben, beat 1: lit", "delete")
  expect chart_on(tab) == first_clues and tab.is_disabled("Ben, beat 1: lit")
}

test "the arrow keys move round the chart, and wrap at its edges" {
  tab = open_tab("/")
  tab.press_in("Ben, beat 1: lit", "left")
  tab.press("up")
  tab.press("up")
  tab.press("enter")
  expect tab.is_focused("Finn, beat 8: lit")
  tab.press("backspace")
  expect chart_on(tab) == first_clues
}

test "moves can be undone and redone, and so can starting over" {
  tab = open_tab("/")
  tab.click("Start over")
  expect tab.is_disabled("Undo")
  tab.click("Dev, beat 1: blank")
  tab.click("Undo")
  expect chart_on(tab) == first_clues
  tab.click("Redo")
  tab.click("Start over")
  expect chart_on(tab) == first_clues
  tab.click("Undo")
  expect chart_on(tab)[3] == "*.o....."
}

test "Undo goes back 300 steps, and no further" {
  set_time_limit(120s)
  tab = open_tab("/")
  tab.focus("Dev, beat 1: blank")
  for _ in 0..301 { tab.press("enter") }

  for _ in 0..299 { tab.press("ctrl+z") }

  expect chart_on(tab)[3] == "o.o....." and tab.is_enabled("Undo")
  tab.press("ctrl+z")
  expect chart_on(tab)[3] == "*.o....." and tab.is_disabled("Undo")
}

test "starting over clears arrows, marks and blinks, and what's undone or redone is saved" {
  tab = open_tab("/")
  watch(tab, "Cleo", "Ben")
  tab.click("Mischief maker")
  tab.click("Carry blinks")
  presses = each(1..=3)
  for label in ["Start over", "Undo", "Redo"][..presses] { tab.click(label) }

  tab.reload()
  expect tally_on(tab)
    == if presses == 2 {
      ["1 of 5", "1 of 1", "18 of 48"]
    } else {
      ["0 of 5", "0 of 1", "15 of 48"]
    }
}

test "the rules open and close, and their example is a beat late" {
  tab = open_tab("/")
  tab.click("How to play")
  lit = [2, 3, 5, 12, 13, 15, 20, 23, 25, 26, 27].map(
    child => ".example > :nth-child({child})[data-blink=lit]"
  )
  expect tab.count(css(lit.join(", "))) == 11 and tab.count(css(".example [data-blink=lit]")) == 11
  tab.press("h")
  tab.click("Lights out")
  expect not tab.is_visible(role(:dialog)) and remark_on(tab)[0] == "Ada is blinking a message"
}

test "the rules teach crosses, ways back, last arrows and hints, and fit a phone" {
  tab = open_tab("/")
  tab.resize(390, 800)
  tab.click("How to play")
  for words in [
    "cross a neighbor off",
    "Trace back shades",
    "no way back at all",
    "Draw last arrows, by the chart",
    "a wrong cross",
  ] {
    expect tab.has_text(role(:dialog), words)
  }

  expect not tab.overflows_horizontally(role(:dialog))
}

test "each shortcut does what the rules say" {
  tab = open_tab("/")
  watch(tab, "Cleo", "Ben")
  tab.press("m")
  tab.press("c")
  expect chart_on(tab)[1..3] == ["*..o..*.", ".o..*..o"]
  tab.press("ctrl+z")
  expect tally_on(tab) == ["1 of 5", "1 of 1", "15 of 48"]
  tab.press("ctrl+shift+z")
  tab.press("escape")
  tab.press("m")
  expect tally_on(tab) == ["1 of 5", "1 of 1", "18 of 48"] and tab.count(css(".strip")) == 0
  tab.press("p")
  tab.press("h")
  expect tab.is_visible("Play") and remark_on(tab)[0].starts_with("Take a look at")
}

test "random presses never break the page" {
  set_time_limit(120s)
  open_tab(each("/", "/?level=ranger&camp=5")).run_random_steps(120)
}
