import test_tabs { BrowserTab, becomes_true, css, open_blank_tab, open_tab, wait }
import ./playing { chart_on, offers_on, remark_on, solve_first_camp, tents_on }

with test_tabs

// What the map shows on each of the next few beats.
fn film(tab: BrowserTab, count: Size) -> List<Text> {
  var frames = List<Text>()
  wait(100ms)
  for _ in 0..count {
    frames.push(tents_on(tab))
    wait(800ms)
  }

  frames
}

test "the map plays the scraps of the chart, and can be held on a beat" {
  tab = open_tab("/")
  expect film(tab, 3) == ["**....", "o.....", "o..o*."]
  tab.click("Show beat 5")
  expect film(tab, 2) == ["*.*.o.", "*.*.o."] and tab.count(css(".glow.lit")) == 2
  tab.click("Play")
  expect film(tab, 5) == ["*.*.o.", "o.....", "*....o", "o.o...", "**...."]
}

test "the map starts still for someone who prefers less motion" {
  tab = open_blank_tab()
  tab.set_reduced_motion(true)
  tab.visit("/")
  expect film(tab, 2) == ["**....", "**...."]
}

test "it starts still for them in a camp that they solved earlier, too" {
  tab = open_blank_tab()
  tab.set_reduced_motion(true)
  tab.visit("/")
  solve_first_camp(tab)
  tab.reload()
  expect film(tab, 2) == ["***o*o", "***o*o"]
}

test "solving the camp tells the message, and sends it rippling out from the sender" {
  tab = open_tab("/")
  tab.click("Pause")
  solve_first_camp(tab)
  expect chart_on(tab) == ["*ooo*o*o", "*o*ooo*o", "*o*o***o", "o*ooo*o*", "*o*ooo*o", "o*ooo*o*"]
  expect remark_on(tab) == [
    "Solved! Ada said, “One more ghost story”",
    "Cleo swapped light for dark.",
    "So what Cleo passed on was, “No more ghost stories, ever”",
  ]

  // On the first lap, a tent stays dark until the message reaches it.
  first_lap: List<Text> = [
    "*ooooo", "ooo*o*", "o*oo*o", "oooooo", "*o*ooo", "oo**o*", "***o*o", "ooo*o*",
  ]
  expect film(tab, 9) == first_lap + ["***o*o"]
  tab.click("Ripple again")
  expect tab.count(css("#arrow-3 .spark, #arrow-5 .spark")) == 2 and tab.count(css(".spark")) == 2
  expect film(tab, 2) == first_lap[..2]
}

test "a camp that was solved earlier ripples again if the map is playing" {
  tab = open_tab("/")
  solve_first_camp(tab)
  tab.reload()
  expect film(tab, 2) == ["*ooooo", "ooo*o*"]
}

test "undoing the last move stops the celebration, and redoing it starts that again" {
  tab = open_tab("/")
  solve_first_camp(tab)
  tab.click("Undo")
  expect tents_on(tab) == "**...." and remark_on(tab)[0] == "Nothing clashes so far"
  wait(2s)
  tab.click("Redo")
  expect tents_on(tab) == "*ooooo"
}

test "the route lists the tents by how late they are, and follows the ripple with the sound on" {
  tab = open_tab("/")
  tab.click("Sound")
  solve_first_camp(tab)
  expect tab.texts(css(".delay")) == ["Sent by", "1 beat late", "2 beats late", "3 beats late"]
  expect tab.texts(css("li:nth-child(3) .stop")) == ["Ben", "Edie"]
  wait(900ms)
  expect tab.texts(css(".stop.lit")) == ["Dev", "Finn"]
}

test "on a phone, the last move brings the map into view" {
  tab = open_tab("/")
  tab.resize(390, 600)
  solve_first_camp(tab)
  expect becomes_true(2s, () => tab.bounding_box(css(".map")).y >= 0.0)
}

test "however a solved camp comes up, short of a move, it neither plays nor scrolls a paused page" {
  set_time_limit(120s)
  (tab, other) = (open_tab("/"), open_tab("/"))
  tab.resize(700, 400)
  tab.click("Pause")
  tab.click("Next camp")
  way = each("button", "back", "typed", "other tab")
  if way == "other tab" { tab.click("Previous camp") }
  solve_first_camp(other)
  top = tab.bounding_box(css("h1")).y
  if way == "button" { tab.click("Previous camp") }
  if way == "back" { tab.back() }
  if way == "typed" {
    tab.type("Camp number", "1")
    tab.press("enter")
  }

  wait(2s)
  expect remark_on(tab)[0].starts_with("Solved!")
  expect (tab.is_visible("Play"), tab.count(css(".waiting"))) == (true, 0)
  expect tab.bounding_box(css("h1")).y == top
}

// In this camp the message goes Ada, Finn, Hana, Gus, Dev. Then Edie watches Dev, and so does Ben,
// whom Cleo watches. Gus and Edie swap.
test "a second mischief maker in a chain puts the message right again" {
  tab = open_tab("/?level=scout&camp=1")
  for _ in 0..7 {
    tab.click("Hint")
    while offers_on(tab) == ["Cross it off"] {
      for label in ["Cross it off", "Hint"] { tab.click(label) }
    }

    for label in ["Show me", "Draw it"] { tab.click(label) }

    tab.press("c")
  }

  expect remark_on(tab)[1] == "Edie and Gus swapped light for dark."
  expect remark_on(tab)[2].starts_with("So what Ben, Cleo, Dev and Gus passed on was")
}
