import test_tabs { css, open_tab, role }
import ../playing { remark_on }

with test_tabs

test "the rules open and close, and their example is a beat late" {
  tab = open_tab("/")
  tab.click("How to play")
  lit = [2, 3, 5, 12, 13, 15, 20, 23, 25, 26, 27].map(
    child => ".example > :nth-child({child})[data-blink=lit]"
  )
  expect tab.count(css(lit.join(", "))) == 11 and tab.count(css(".example [data-blink=lit]")) == 11
  tab.press("h")
  tab.click("Lights out")
  expect not tab.is_visible(role(:dialog)) and remark_on(tab)[0] == "Ada is blinking a message"
}

test "the rules teach crosses, ways back, last arrows and hints, and fit a phone" {
  tab = open_tab("/")
  tab.resize(390, 800)
  tab.click("How to play")
  for words in [
    "cross a neighbor off",
    "Trace back shades",
    "no way back at all",
    "Draw last arrows, by the chart",
    "a wrong cross",
  ] {
    expect tab.has_text(role(:dialog), words)
  }

  expect not tab.overflows_horizontally(role(:dialog))
}
