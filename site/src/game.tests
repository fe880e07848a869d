import test_tabs { BrowserTab, css, open_tab }
import ./playing {
  chart_on, cross_off_all, crosses_of, first_clues, offers_on, remark_on, ringed, tally_on,
  tents_on, watch, watch_all, watches_on,
}

with test_tabs

test "moves can be undone and redone, and so can starting over" {
  tab = open_tab("/")
  tab.click("Start over")
  expect tab.is_disabled("Undo")
  tab.click("Dev, beat 1: blank")
  tab.click("Undo")
  expect chart_on(tab) == first_clues
  tab.click("Redo")
  tab.click("Start over")
  expect chart_on(tab) == first_clues
  tab.click("Undo")
  expect chart_on(tab)[3] == "*.o....."
}

test "Undo goes back 300 steps, and no further" {
  set_time_limit(120s)
  tab = open_tab("/")
  tab.focus("Dev, beat 1: blank")
  for _ in 0..301 { tab.press("enter") }

  for _ in 0..299 { tab.press("ctrl+z") }

  expect chart_on(tab)[3] == "o.o....." and tab.is_enabled("Undo")
  tab.press("ctrl+z")
  expect chart_on(tab)[3] == "*.o....." and tab.is_disabled("Undo")
}

test "starting over clears arrows, marks and blinks, and what's undone or redone is saved" {
  tab = open_tab("/")
  watch(tab, "Cleo", "Ben")
  tab.click("Mischief maker")
  tab.click("Carry blinks")
  presses = each(1..=3)
  for label in ["Start over", "Undo", "Redo"][..presses] { tab.click(label) }

  tab.reload()
  expect tally_on(tab)
    == if presses == 2 {
      ["1 of 5", "1 of 1", "18 of 48"]
    } else {
      ["0 of 5", "0 of 1", "15 of 48"]
    }
}

fn open_with_arrows(arrows: [(Str, Str)]) -> BrowserTab {
  tab = open_tab("/")
  watch_all(tab, arrows)
  tab
}

// Only Cleo's arrow is wrong.
test "while the notes disagree, Carry blinks writes nothing anywhere, and is no step to undo" {
  tab = open_with_arrows([("Dev", "Ada"), ("Ben", "Dev"), ("Cleo", "Dev"), ("Finn", "Ada")])
  tab.click("Carry blinks")
  expect tab.count(css("[data-kind=clashing]")) == 0 and chart_on(tab) == first_clues
  tab.click("Undo")
  expect tab.texts(css(".watched")) == ["sender", "Dev", "Dev", "Ada", "2 left", "2 left"]
}

fn arrow_kinds(tab: BrowserTab) -> List<Text> {
  List.filled_by(6, tent => {
    arrow = css("#arrow-{tent}")
    if tab.count(arrow) == 0 { Text("") } else { tab.attribute(arrow, "data-kind") else "" }
  })
}

test "each way of carrying has the counselor say what disagrees, and she doesn't say it before" {
  tab = open_with_arrows([("Dev", "Ada"), ("Ben", "Dev"), ("Cleo", "Dev"), ("Finn", "Ada")])
  expect remark_on(tab)[0] == "Nothing clashes so far" and ringed(tab, "disputed") == []
  way = each("Carry blinks", "Carry them", "c")
  if way == "c" { tab.press(way) } else { tab.click(way) }
  expect remark_on(tab) == [
    "Your notes disagree",
    "Ada is dark on beat 3, but Cleo is lit on beat 5.",
    "They can't both be so, given Cleo → Dev and Dev → Ada.",
    "One of those arrows or a mischief mark (or a missing one) on Cleo or Dev must be wrong.",
  ]
  expect ringed(tab, "disputed") == ["Ada, beat 3: dark", "Cleo, beat 5: lit"]
  expect arrow_kinds(tab) == ["", "copies", "disputed", "disputed", "", "copies"]
  expect tally_on(tab)[2] == "15 of 48" and tab.texts(css(".counselor button")) == ["Hint"]
}

test "what disagrees stands out only until the player's next action" {
  tab = open_with_arrows([("Dev", "Ada"), ("Cleo", "Dev")])
  disputed = css(".square [data-ring=disputed], [data-kind=disputed]")
  for label in ["Ben's tent", "Hint", "Edie, beat 1: blank", "Undo", "Start over"] {
    tab.click("Carry blinks")
    expect tab.count(disputed) == 4
    tab.click(label)
    expect tab.count(disputed) == 0
  }
}

// Ada's row disagrees with Cleo's too, but across three arrows.
test "the nearest squares that disagree are named, and a missing mark can be the cause" {
  tab = open_with_arrows([("Dev", "Ada"), ("Ben", "Dev"), ("Cleo", "Ben")])
  tab.click("Carry blinks")
  expect chart_on(tab) == first_clues
  expect remark_on(tab)[1..3] == [
    "Dev is dark on beat 3, but Cleo is lit on beat 5.",
    "They can't both be so, given Cleo → Ben and Ben → Dev.",
  ]
  tab.click("Mischief maker")
  tab.click("Carry blinks")
  expect tally_on(tab)[2] == "35 of 48"
  expect arrow_kinds(tab) == ["", "copies", "swaps", "copies", "", ""]
}

test "the player's own blinks are named as suspects, and a mischief maker's arrow stands out alike" {
  tab = open_with_arrows([("Ben", "Dev"), ("Cleo", "Ben")])
  for label in ["Mischief maker", "Dev, beat 6: blank", "Dev, beat 6: lit", "Carry blinks"] {
    tab.click(label)
  }

  expect remark_on(tab)[1..] == [
    "Dev is dark on beat 6 (your blink), but Cleo is dark on beat 8.",
    "They can't both be so, given Cleo → Ben and Ben → Dev.",
    "One of those arrows, a mischief mark (or a missing one) on Cleo or Ben, or your blink must be wrong.",
  ]
  expect arrow_kinds(tab) == ["", "disputed", "disputed", "", "", ""]
  for label in ["Undo", "Dev, beat 7: blank", "Cleo, beat 1: blank", "Carry blinks"] {
    tab.click(label)
  }

  expect remark_on(tab)[1]
    == "Dev is lit on beat 7 (your blink), but Cleo is lit on beat 1 (your blink)."
  expect remark_on(tab)[3].ends_with("on Cleo or Ben, or one of your two blinks must be wrong.")
}

test "blinks are carried along a wrong arrow if nothing on the page disagrees" {
  tab = open_with_arrows([("Ben", "Dev"), ("Cleo", "Dev")])
  tab.click("Carry blinks")
  expect tally_on(tab)[2] == "23 of 48"
}

test "an arrow that's already red doesn't stop the others from carrying" {
  tab = open_with_arrows([("Dev", "Ada"), ("Finn", "Ada")])
  tab.click("Mischief maker")
  tab.click("Carry blinks")
  expect tally_on(tab)[2] == "22 of 48" and chart_on(tab)[3] == "o*ooo*o*"
  expect arrow_kinds(tab) == ["", "", "", "copies", "", "clashing"]
}

test "Draw last arrows waits for a tent that has 1 left, and draws its arrow and nothing else" {
  tab = open_tab("/")
  for target in ["Ben", "Cleo"] {
    expect tab.is_disabled("Draw last arrows")
    playing.cross_off(tab, "Dev", target)
  }

  expect watches_on(tab) == "2 left, 2 left, 1 left, 2 left, 2 left"
  tab.click("Draw last arrows")
  expect watches_on(tab) == "2 left, 2 left, Ada, 2 left, 2 left"
  expect remark_on(tab) == ["Drew 1 arrow", "Your crosses left only Dev → Ada."]
  expect tally_on(tab) == ["1 of 5", "0 of 1", "15 of 48"] and tab.is_disabled("Draw last arrows")
  expect crosses_of(tab, "Dev") == ["Ben", "Cleo"]
}

test "D draws every last arrow in one step that's saved, and leaves the picked tent picked" {
  tab = open_tab("/")
  cross_off_all(tab, [("Finn", "Edie"), ("Edie", "Ada"), ("Dev", "Ben"), ("Dev", "Cleo")])
  tab.click("Ben's tent")
  tab.press("d")
  expect remark_on(tab)
    == ["Drew 3 arrows", "Your crosses left only Dev → Ada, Edie → Finn and Finn → Ada."]
  expect tab.is_visible("Who is Ben watching?")
  if each(true, false) {
    tab.click("Undo")
    expect watches_on(tab) == "2 left, 2 left, 1 left, 1 left, 1 left"
    expect ["Dev", "Edie", "Finn"].flat_map(name => crosses_of(tab, name))
      == ["Ben", "Cleo", "Ada", "Edie"]
    tab.click("Redo")
  }

  tab.reload()
  expect watches_on(tab) == "2 left, 2 left, Ada, Finn, Ada"
}

test "a last arrow that needs a mark turns red, and the counselor offers the mark" {
  tab = open_with_arrows([("Dev", "Ada"), ("Ben", "Dev")])
  tab.click("Carry blinks")
  playing.cross_off(tab, "Cleo", "Dev")
  tab.click("Draw last arrows")
  expect watches_on(tab) == "Dev, Ben, Ada, 2 left, 2 left" and arrow_kinds(tab)[2] == "clashing"
  expect tally_on(tab) == ["3 of 5", "0 of 1", "29 of 48"]
  expect remark_on(tab)[0] == "If that arrow and your blink are right, Cleo is a mischief maker"
  expect offers_on(tab) == ["Mark Cleo"]
}

test "an older red arrow doesn't take the place of the list, or of a new red arrow" {
  tab = open_with_arrows([("Dev", "Ada"), ("Ben", "Dev")])
  tab.click("Carry blinks")
  tab.click("Mischief maker")
  (watcher, target, title) = each(
    ("Finn", "Edie", "Drew 1 arrow"),
    ("Cleo", "Dev", "If that arrow and your blink are right, Cleo is a mischief maker"),
  )
  playing.cross_off(tab, watcher, target)
  tab.click("Ben's tent")
  expect remark_on(tab)[0].ends_with("Ben isn't a mischief maker")
  tab.press("d")
  expect remark_on(tab)[0] == title
}

test "D does nothing for a tent that has an arrow or 0 left, and is then no step to undo" {
  tab = open_with_arrows([("Ben", "Dev")])
  for (watcher, target, is_waiting) in [
    ("Ben", "Cleo", false), ("Edie", "Ada", true), ("Edie", "Finn", false),
  ] {
    playing.cross_off(tab, watcher, target)
    expect tab.is_enabled("Draw last arrows") == is_waiting
  }

  tab.click("Hint")
  hint = remark_on(tab)
  tab.press("d")
  expect watches_on(tab) == "Dev, 2 left, 3 left, 0 left, 2 left" and remark_on(tab) == hint
  tab.click("Undo")
  expect watches_on(tab) == "Dev, 2 left, 3 left, 1 left, 2 left"
}

test "a wrong cross gives a wrong last arrow, which only Hint points out" {
  tab = open_tab("/")
  playing.cross_off(tab, "Finn", "Ada")
  tab.click("Draw last arrows")
  expect remark_on(tab) == ["Drew 1 arrow", "Your crosses left only Finn → Edie."]
  expect arrow_kinds(tab)[5] == "copies" and tab.count(css(".counselor[data-tone=calm]")) == 1
  tab.click("Hint")
  expect remark_on(tab)[0] == "Finn's arrow is wrong"
}

test "a last arrow that solves the camp lets go of the picked tent, and plays the ending" {
  tab = open_with_arrows([("Dev", "Ada"), ("Finn", "Ada"), ("Ben", "Dev"), ("Cleo", "Ben")])
  for label in ["Pause", "Mischief maker", "Carry blinks"] { tab.click(label) }

  for beat in [1, 7, 2, 4, 6, 8] { tab.click("Edie, beat {beat}: blank") }

  for beat in [2, 4, 6, 8] { tab.click("Edie, beat {beat}: lit") }

  playing.cross_off(tab, "Edie", "Ada")
  expect tab.count(css("tr.chosen")) == 1
  tab.click("Draw last arrows")
  expect watches_on(tab) == "Dev, Ben, Ada, Finn, Ada" and tab.count(css("tr.chosen")) == 0
  expect remark_on(tab)[0] == "Solved! Ada said, “One more ghost story”"
  expect tents_on(tab) == "*ooooo" and tab.is_visible("Pause")
}

test "a last arrow that the clues rule out is rejected with its beats, and the others are drawn" {
  tab = open_tab("/")
  cross_off_all(tab, [("Edie", "Finn"), ("Finn", "Edie")])
  reason: List<Text> = [
    "Edie can't be watching Ada",
    "Ada is dark on beat 4, then Edie is dark on beat 5: the same.",
    "Ada is dark on beat 2, then Edie is lit on beat 3: the opposite.",
    "Nobody both copies and swaps.",
  ]

  for outcome in ["Drew Finn → Ada, but not Edie → Ada.", "Didn't draw Edie → Ada."] {
    tab.click("Draw last arrows")
    expect remark_on(tab) == reason + [Text(outcome)] and offers_on(tab) == ["Cross it off"]
    expect ringed(tab, "same") == ["Ada, beat 4: dark", "Edie, beat 5: dark"]
    expect watches_on(tab) == "2 left, 2 left, 3 left, 1 left, Ada"
    expect tab.is_visible("Who is Finn watching?")
  }

  // The second press drew nothing, and so was no step.
  tab.click("Undo")
  expect watches_on(tab) == "2 left, 2 left, 3 left, 1 left, 1 left"
}

test "last arrows never close a loop, and each one that's rejected has its reason" {
  tab = open_tab("/")
  cross_off_all(tab, [("Edie", "Finn"), ("Cleo", "Dev"), ("Ben", "Dev")])
  tab.click("Mischief maker")  // Ben → Cleo would be red without it.
  tab.press("d")
  expect watches_on(tab) == "Cleo, 1 left, 3 left, 1 left, 2 left"
  expect remark_on(tab)[..4] == [
    "Cleo → Ben would make a loop with your arrows",
    "Your arrows already run Ben → Cleo.",
    "This one would close a loop, and the chain would never get back to Ada.",
    "Drew Ben → Cleo, but not Cleo → Ben or Edie → Ada.",
  ]
  expect remark_on(tab)[4].starts_with("Edie can't be watching Ada. Ada is dark on beat 4, then")
  expect ringed(tab, "opposite") == ["Ada, beat 2: dark", "Edie, beat 3: lit"]
  expect offers_on(tab) == []
}

test "a new red arrow has the heading, and a rejected one is still explained" {
  tab = open_with_arrows([("Dev", "Ada"), ("Ben", "Dev")])
  tab.click("Carry blinks")
  cross_off_all(tab, [("Cleo", "Dev"), ("Edie", "Finn")])
  tab.press("d")
  expect remark_on(tab)[0] == "If that arrow and your blink are right, Cleo is a mischief maker"
  expect remark_on(tab)[2] == "Drew Cleo → Ben, but not Edie → Ada."
  expect remark_on(tab)[3].starts_with("Edie can't be watching Ada.")
  expect offers_on(tab) == ["Mark Cleo"]
}
