import test_tabs { open_tab, wait }
import ./playing { chart_on, first_clues, tally_on }

with test_tabs

test "each level has its own size, and the address follows along" {
  tab = open_tab("/")
  expect tab.address().ends_with("?level=cub&camp=1") and tab.is_disabled("Previous camp")
  tab.click("Ranger")
  tab.click("Next camp")
  expect tab.address().ends_with("?level=ranger&camp=2")
    and tally_on(tab)[..2] == ["0 of 9", "0 of 3"]
  tab.click("Juno's tent")
  tab.click("Scout")
  expect tab.value("Camp number") == "1" and tally_on(tab)[..2] == ["0 of 7", "0 of 2"]
  tab.click("Ranger")
  expect tab.value("Camp number") == "2"
  for _ in 0..4 { tab.back() }

  expect chart_on(tab) == first_clues
}

test "a copied link opens the same camp for a friend, without the notes" {
  tab = open_tab("/?level=scout&camp=77")
  clues = chart_on(tab)
  for label in ["Hint", "Show me", "Draw it", "Carry blinks", "Copy a link"] { tab.click(label) }

  expect chart_on(tab) != clues and (tab.copied() else "").ends_with("/?level=scout&camp=77")
  expect chart_on(open_tab("/?level=scout&camp=77", browser: "friend")) == clues
}

// The chart is written out, since the page runs the generator as JavaScript and other tests don't.
test "a link that was shared long ago opens the camp that it did then" {
  expect chart_on(open_tab("/?level=scout&camp=77")) == [
    ".o.*.o..", ".*......", "....*o..", "..*..oo.", "...*..o.", "..*.**..", "..*..o..", "*..*....",
  ]
}

test "a damaged link says that it named no camp, and a reload doesn't say it again" {
  tab = open_tab(each("/?level=scout&camp=77.", "/?level=owl&camp=3"))
  expect chart_on(tab) == first_clues
  expect tab.is_visible("That link named no camp, so Cub 1 is open instead.")
  tab.reload()
  expect chart_on(tab) == first_clues and not tab.screen().contains("named no camp")
}

test "an address with a level or a camp in it opens that camp, or else says which one it opened" {
  set_time_limit(120s)
  level = each("", "&level", "&level=owl", "&level=scout")
  camp = each("", "&camp=", "&camp=0", "&camp=100000", "&camp=77)", "&camp=77")
  tab = open_tab("/?level=cub&camp=1234")
  tab.visit("/?from=chat{level}{camp}")
  is_whole = (level, camp) == ("&level=scout", "&camp=77")
  expect tab.address() == if is_whole { "/?level=scout&camp=77" } else { "/?level=cub&camp=1234" }
  if is_whole or (level, camp) == ("", "") {
    expect not tab.screen().contains("named no camp")
  } else {
    expect tab.is_visible("That link named no camp, so Cub 1234 is open instead.")
  }
}

test "the notice of a damaged link waits to be read, and goes for good with a press or its camp" {
  tab = open_tab("/?level=scout&camp=77.")
  tab.hide()
  wait(1m)
  tab.show()
  expect tab.screen().contains("named no camp")
  if each(true, false) {
    tab.click("OK")
  } else {
    tab.click("Next camp")
    expect not tab.screen().contains("named no camp")
    tab.back()
  }

  expect tab.address() == "/?level=cub&camp=1" and not tab.screen().contains("named no camp")
}

test "the bare address and a whole link say nothing" {
  expect not open_tab(each("/", "/?level=scout&camp=77")).screen().contains("named no camp")
}

test "a camp can be typed in, and nonsense changes nothing" {
  tab = open_tab("/?level=owl&camp=0")
  expect chart_on(tab) == first_clues
  tab.type("Camp number", "99999")
  tab.press("enter")
  expect tab.address().ends_with("camp=99999") and tab.is_disabled("Next camp")
  tab.type("Camp number", "lots")
  tab.press("enter")
  expect tab.value("Camp number") == "99999"
    and tab.is_visible("Camps are numbered from 1 to 99,999.")
}

test "leaving the field by Tab opens the number that was typed, if it's a camp's" {
  tab = open_tab("/")
  for number in ["25", "0"] {
    tab.type("Camp number", number)
    tab.press("tab")
    expect tab.address() == "/?level=cub&camp=25" and tab.value("Camp number") == "25"
    expect tab.is_visible("Camps are numbered from 1 to 99,999.") == (number == "0")
  }
}

test "a camp's number can be typed as the page itself writes it" {
  tab = open_tab("/")
  tab.type("Camp number", "99,999")
  tab.press("enter")
  expect tab.address() == "/?level=cub&camp=99999"
}
