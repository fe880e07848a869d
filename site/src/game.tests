import test_tabs { BrowserTab, css, open_tab }
import ./playing { chart_on, first_clues, marked, remark_on, tally_on, watch }

with test_tabs

fn open_with_arrows(arrows: [(Str, Str)]) -> BrowserTab {
  tab = open_tab("/")
  for (watcher, target) in arrows { watch(tab, watcher, target) }

  tab
}

// Only Cleo's arrow is wrong.
test "while the notes disagree, Carry blinks writes nothing anywhere, and is no step to undo" {
  tab = open_with_arrows([("Dev", "Ada"), ("Ben", "Dev"), ("Cleo", "Dev"), ("Finn", "Ada")])
  tab.click("Carry blinks")
  expect tab.count(css("[data-kind=clashing]")) == 0 and chart_on(tab) == first_clues
  tab.click("Undo")
  expect tab.texts(css(".watched")) == ["sender", "Dev", "Dev", "Ada", "2 left", "2 left"]
}

fn arrow_kinds(tab: BrowserTab) -> List<Text> {
  List.filled_by(6, tent => {
    arrow = css("#arrow-{tent}")
    if tab.count(arrow) == 0 { Text("") } else { tab.attribute(arrow, "data-kind") else "" }
  })
}

test "each way of carrying has the counselor say what disagrees, and she doesn't say it before" {
  tab = open_with_arrows([("Dev", "Ada"), ("Ben", "Dev"), ("Cleo", "Dev"), ("Finn", "Ada")])
  expect remark_on(tab)[0] == "Nothing clashes so far" and marked(tab, "disputed") == []
  way = each("Carry blinks", "Carry them", "c")
  if way == "c" { tab.press(way) } else { tab.click(way) }
  expect remark_on(tab) == [
    "Your notes disagree",
    "Ada is dark on beat 3, but Cleo is lit on beat 5.",
    "They can't both be so, given Cleo → Dev and Dev → Ada.",
    "One of those arrows or a mischief mark (or a missing one) on Cleo or Dev must be wrong.",
  ]
  expect marked(tab, "disputed") == ["Ada, beat 3: dark", "Cleo, beat 5: lit"]
  expect arrow_kinds(tab) == ["", "copies", "disputed", "disputed", "", "copies"]
  expect tally_on(tab)[2] == "15 of 48" and tab.texts(css(".counselor button")) == ["Hint"]
}

test "what disagrees stands out only until the player's next action" {
  tab = open_with_arrows([("Dev", "Ada"), ("Cleo", "Dev")])
  disputed = css(".square [data-mark=disputed], [data-kind=disputed]")
  for label in ["Ben's tent", "Hint", "Edie, beat 1: blank", "Undo", "Start over"] {
    tab.click("Carry blinks")
    expect tab.count(disputed) == 4
    tab.click(label)
    expect tab.count(disputed) == 0
  }
}

// Ada's row disagrees with Cleo's too, but across three arrows.
test "the nearest squares that disagree are named, and a missing mark can be the cause" {
  tab = open_with_arrows([("Dev", "Ada"), ("Ben", "Dev"), ("Cleo", "Ben")])
  tab.click("Carry blinks")
  expect chart_on(tab) == first_clues
  expect remark_on(tab)[1..3] == [
    "Dev is dark on beat 3, but Cleo is lit on beat 5.",
    "They can't both be so, given Cleo → Ben and Ben → Dev.",
  ]
  tab.click("Mischief maker")
  tab.click("Carry blinks")
  expect tally_on(tab)[2] == "35 of 48"
  expect arrow_kinds(tab) == ["", "copies", "swaps", "copies", "", ""]
}

test "the player's own blinks are named as suspects, and a mischief maker's arrow stands out alike" {
  tab = open_with_arrows([("Ben", "Dev"), ("Cleo", "Ben")])
  for label in ["Mischief maker", "Dev, beat 6: blank", "Dev, beat 6: lit", "Carry blinks"] {
    tab.click(label)
  }

  expect remark_on(tab)[1..] == [
    "Dev is dark on beat 6 (your blink), but Cleo is dark on beat 8.",
    "They can't both be so, given Cleo → Ben and Ben → Dev.",
    "One of those arrows, a mischief mark (or a missing one) on Cleo or Ben, or your blink must be wrong.",
  ]
  expect arrow_kinds(tab) == ["", "disputed", "disputed", "", "", ""]
  for label in ["Undo", "Dev, beat 7: blank", "Cleo, beat 1: blank", "Carry blinks"] {
    tab.click(label)
  }

  expect remark_on(tab)[1]
    == "Dev is lit on beat 7 (your blink), but Cleo is lit on beat 1 (your blink)."
  expect remark_on(tab)[3].ends_with("on Cleo or Ben, or one of your two blinks must be wrong.")
}

test "blinks are carried along a wrong arrow if nothing on the page disagrees" {
  tab = open_with_arrows([("Ben", "Dev"), ("Cleo", "Dev")])
  tab.click("Carry blinks")
  expect tally_on(tab)[2] == "23 of 48"
}

test "an arrow that's already red doesn't stop the others from carrying" {
  tab = open_with_arrows([("Dev", "Ada"), ("Finn", "Ada")])
  tab.click("Mischief maker")
  tab.click("Carry blinks")
  expect tally_on(tab)[2] == "22 of 48" and chart_on(tab)[3] == "o*ooo*o*"
  expect arrow_kinds(tab) == ["", "", "", "copies", "", "clashing"]
}
