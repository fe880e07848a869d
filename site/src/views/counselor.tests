import test_tabs { BrowserTab, css, open_tab }
import ../playing {
  chart_on, cross_off, drag_arrow, first_clues, offers_on, remark_on, ringed, shaded_on, tally_on,
  watch, watches_on,
}

with test_tabs

test "a hint names a tent, then explains it, and only then draws its arrow" {
  tab = open_tab("/")
  tab.click("Hint")
  expect remark_on(tab)[0] == "Take a look at Dev" and tab.is_visible("Who is Dev watching?")
  tab.click("Show me")
  expect remark_on(tab) == [
    "Dev is watching Ada",
    "Not Ben: Ben has no way back to Ada except through Dev.",
    "Not Cleo: Cleo has no way back to Ada except through Dev.",
    "Ada is dark on beat 2, then Dev is dark on beat 3: the same. So Dev copies.",
  ]
  expect tally_on(tab)[0] == "0 of 5"
  tab.click("Draw it")
  expect tab.texts(css(".watched"))[3] == "Ada"
  tab.click("Hint")
  expect remark_on(tab)[0] == "Your arrows have more to tell"
  tab.click("Carry them")
  expect chart_on(tab)[3] == "o*ooo*o*"
}

test "an explanation gives the beats against a neighbor" {
  tab = open_tab("/")
  watch(tab, "Dev", "Ada")
  tab.click("Carry blinks")
  cross_off(tab, "Cleo", "Dev")
  tab.click("Hint")
  tab.click("Show me")
  expect remark_on(tab) == [
    "Ben is watching Dev",
    "Not Cleo: Cleo has no way back to Ada except through Ben.",
    "Dev is lit on beat 8 (your blink), then Ben is lit on beat 1: the same. So Ben copies.",
  ]
  tab.click("Draw it")
  tab.click("Carry blinks")
  tab.click("Hint")
  tab.click("Show me")
  expect remark_on(tab)[1] == "Not Dev: Cleo would be copying on beat 8, but swapping on beat 5."
  expect remark_on(tab)[2].ends_with("the opposite. So Cleo swaps.")
  tab.click("Draw it")
  expect tally_on(tab)[..2] == ["3 of 5", "1 of 1"]
}

test "hints find a wrong arrow, a wrong mark and wrong blinks, and offer to take them back" {
  tab = open_tab("/")
  watch(tab, "Finn", "Edie")
  tab.click("Mischief maker")
  tab.click("Ben, beat 2: blank")
  tab.click("Ben, beat 3: blank")
  tab.click("Hint")
  expect remark_on(tab)[0] == "Finn's arrow is wrong"
  tab.click("Erase it")
  tab.click("Hint")
  expect remark_on(tab)[0] == "Finn isn't a mischief maker"
  tab.click("Unmark Finn")
  tab.click("Hint")
  expect remark_on(tab)[0] == "1 blink is wrong" and ringed(tab, "wrong") == ["Ben, beat 2: lit"]
  tab.click("Rub out")
  expect chart_on(tab)[1] == "*.*....." and tally_on(tab) == ["0 of 5", "0 of 1", "16 of 48"]
}

test "taking back a mistake takes back all of it, and changes nothing else" {
  tab = open_tab("/")
  watch(tab, "Dev", "Ada")
  watch(tab, "Finn", "Edie")
  for square in ["Ben, beat 2", "Ben, beat 3", "Ben, beat 4"] { tab.click("{square}: blank") }

  tab.click("Hint")
  tab.click("Erase it")
  expect tally_on(tab) == ["1 of 5", "0 of 1", "18 of 48"]
  tab.click("Hint")
  expect remark_on(tab)[0] == "2 blinks are wrong"
  tab.click("Rub out")
  expect chart_on(tab)[1] == "*.*....." and tally_on(tab) == ["1 of 5", "0 of 1", "16 of 48"]
}

test "an offer is withdrawn once the board has changed" {
  tab = open_tab("/")
  tab.click("Hint")
  expect tab.is_visible("Show me")
  tab.click("Dev, beat 1: blank")
  expect not tab.is_visible("Show me")
  tab.click("Hint")
  tab.click("Undo")
  expect not tab.is_visible("Rub out") and chart_on(tab) == first_clues
}

test "a double click gives away no more than a single one" {
  tab = open_tab("/")
  tab.double_click("Hint")
  expect remark_on(tab)[0] == "Take a look at Dev"
  tab.double_click("Show me")
  expect remark_on(tab)[0] == "Dev is watching Ada" and tally_on(tab)[0] == "0 of 5"
}

// Cleo is watching Ben.
test "a rejection's heading blames the player's arrows for a loop, and is certain about the clues" {
  tab = open_tab("/")
  watch(tab, "Ben", "Cleo")
  watch(tab, "Cleo", "Ben")
  expect remark_on(tab)[..2]
    == ["Cleo → Ben would make a loop with your arrows", "Your arrows already run Ben → Cleo."]
  watch(tab, "Edie", "Ada")
  expect remark_on(tab)[0] == "Edie can't be watching Ada"
}

// Dev is watching Ada.
test "the heading blames the player's blinks, whether the arrow is rejected or turns red" {
  (tab, is_drawn_first) = (open_tab("/"), each(false, true))
  if is_drawn_first { watch(tab, "Dev", "Ada") }
  tab.click("Dev, beat 1: blank")
  if not is_drawn_first { watch(tab, "Dev", "Ada") }
  expect remark_on(tab)[..3] == [
    "Dev → Ada clashes with your blinks",
    "Ada is dark on beat 2, then Dev is dark on beat 3: the same.",
    "Ada is dark on beat 8, then Dev is lit on beat 1 (your blink): the opposite.",
  ]
  expect tab.attribute(css(".arrow"), "data-kind")
    == if is_drawn_first { "clashing" } else { "rejected" }
}

test "a heading about a mischief maker says when it rests on the player's blink" {
  tab = open_tab("/")
  watch(tab, "Ben", "Dev")
  tab.click("Dev, beat 8: blank")
  tab.click("Dev, beat 8: lit")
  expect remark_on(tab)[0] == "If that arrow and your blink are right, Ben is a mischief maker"
  tab.click("Undo")
  tab.click("Mischief maker")
  expect remark_on(tab)[0] == "If that arrow and your blink are right, Ben isn't a mischief maker"
}

test "an arrow that beats reject comes with an offer to cross it off, unless it already is" {
  tab = open_tab("/")
  watch(tab, "Edie", "Ada")
  rejection = remark_on(tab)
  expect rejection.size == 4 and watches_on(tab) == "2 left, 2 left, 3 left, 2 left, 2 left"
  tab.click("Cross it off")
  expect watches_on(tab) == "2 left, 2 left, 3 left, 1 left, 2 left"
  expect tab.count(css(".arrow")) == 0
  tab.click("Watch Ada")
  expect remark_on(tab) == rejection and offers_on(tab) == []
  expect tab.name_of(css(".cross")) == "Edie → Ada is crossed off"
}

test "no cross is offered for a tree, the sender, a loop or an arrow that has turned red" {
  tab = open_tab("/")
  watch(tab, "Ben", "Cleo")
  for (watcher, target) in [("Ben", "Ada"), ("Ada", "Edie"), ("Cleo", "Ben")] {
    drag_arrow(tab, watcher, target)
    expect tab.count(css("[data-kind=rejected]")) == 1 and offers_on(tab) == []
  }

  watch(tab, "Dev", "Ada")
  tab.click("Dev, beat 1: blank")
  expect remark_on(tab)[0] == "Dev → Ada clashes with your blinks" and offers_on(tab) == []
}

test "tents that are cut off are named and shaded unasked, until they have a way back" {
  tab = open_tab("/")
  watch(tab, "Dev", "Ada")
  tab.click("Carry blinks")
  tab.click("Cross off Ada")
  expect remark_on(tab) == [
    "Ben, Cleo and Dev are cut off",
    "Your arrows and crosses leave them no way back to Ada.",
    "An arrow or cross of one of them must be wrong.",
  ]
  expect shaded_on(tab) == ["Ben", "Cleo", "Dev"]
  tab.click("Watch Ada")
  expect remark_on(tab)[0] == "Nothing clashes so far" and shaded_on(tab) == []
}

test "one tent can be cut off alone" {
  tab = open_tab("/")
  cross_off(tab, "Edie", "Ada")
  tab.click("Cross off Finn")
  expect remark_on(tab) == [
    "Edie is cut off",
    "Your arrows and crosses leave Edie no way back to Ada.",
    "An arrow or cross of Edie's must be wrong.",
  ]
  expect shaded_on(tab) == ["Edie"]
}

test "an arrow that isn't red can cut tents off, but replies and red arrows come first" {
  tab = open_tab("/")
  watch(tab, "Dev", "Ben")
  expect tab.attribute(css("#arrow-3"), "data-kind") == "copies"
  expect remark_on(tab)[0] == "Ben, Cleo and Dev are cut off"
  watch(tab, "Edie", "Ada")
  expect remark_on(tab)[0] == "Edie can't be watching Ada" and shaded_on(tab) == []
  watch(tab, "Finn", "Ada")
  expect shaded_on(tab) == ["Ben", "Cleo", "Dev"]
  tab.click("Mischief maker")
  expect remark_on(tab)[0] == "If that arrow is right, Finn isn't a mischief maker"
  expect shaded_on(tab) == []
}

test "Trace back changes no notes, and its offer crosses off the neighbors in one step" {
  tab = open_tab("/")
  tab.click("Ada's tent")
  expect not tab.is_visible("Trace back")
  tab.click("Dev's tent")
  tab.click("Trace back")
  expect remark_on(tab) == [
    "Dev can't be watching Ben or Cleo",
    "Ben and Cleo have no way back to Ada except through Dev.",
  ]
  expect shaded_on(tab) == ["Ben", "Cleo"] and tab.is_disabled("Undo")
  tab.click("Cross them off")
  expect watches_on(tab) == "2 left, 2 left, 1 left, 2 left, 2 left" and shaded_on(tab) == []
  tab.click("Trace back")
  expect remark_on(tab) == [
    "Nothing to cross off for Dev",
    "No neighbor that Dev has left needs Dev for a way back to Ada.",
    "As your notes stand, each shaded tent has no way back to Ada except through Dev.",
  ]
  expect shaded_on(tab) == ["Ben", "Cleo"] and offers_on(tab) == []
  tab.click("Undo")
  expect watches_on(tab) == "2 left, 2 left, 3 left, 2 left, 2 left" and tab.is_disabled("Undo")
}

// The clues rule out Edie → Ada.
test "Trace back goes by crosses and not by blinks, and says when it rests on them" {
  tab = open_tab("/")
  tab.click("Finn's tent")
  tab.click("Trace back")
  expect remark_on(tab)[0] == "Nothing to cross off for Finn"
  expect shaded_on(tab) == [] and offers_on(tab) == []
  cross_off(tab, "Edie", "Ada")
  tab.click("Finn's tent")
  tab.click("Trace back")
  expect remark_on(tab) == [
    "If your notes are right, Finn isn't watching Edie",
    "Edie has no way back to Ada except through Finn.",
  ]
  expect shaded_on(tab) == ["Edie"] and offers_on(tab) == ["Cross it off"]
  tab.click(each("Ben's tent", "Hint", "Ben, beat 2: blank"))
  expect shaded_on(tab) == []
}

test "while anyone is cut off, Trace back says that instead, even ahead of a red arrow" {
  tab = open_tab("/")
  cross_off(tab, "Edie", "Ada")
  cross_off(tab, "Finn", "Ada")
  cut_off = remark_on(tab)
  expect cut_off[0] == "Edie and Finn are cut off"
  tab.click("Dev's tent")
  if each(false, true) {
    for label in ["Watch Ada", "Mischief maker"] { tab.click(label) }

    expect remark_on(tab)[0] == "If that arrow is right, Dev isn't a mischief maker"
  }

  tab.click("Trace back")
  expect remark_on(tab) == cut_off and shaded_on(tab) == ["Edie", "Finn"] and offers_on(tab) == []
}

test "of two crosses that cut tents off, Hint finds the wrong one, and lifts that alone" {
  tab = open_tab("/")
  cross_off(tab, "Finn", "Ada")
  cross_off(tab, "Edie", "Ada")
  tab.click("Hint")
  expect remark_on(tab)[0] == "The cross on Finn → Ada is wrong"
  expect tab.is_visible("Who is Finn watching?")
  tab.click("Lift it")
  expect tab.name_of(css(".cross")) == "Edie → Ada is crossed off" and shaded_on(tab) == []
}

test "only Hint says that a cross is wrong, and it does so before a wrong blink" {
  tab = open_tab("/")
  cross_off(tab, "Ben", "Dev")
  expect remark_on(tab)[0] == "Ada is blinking a message" and shaded_on(tab) == []
  tab.click("Cleo's tent")
  tab.click("Trace back")
  expect remark_on(tab)[0] == "If your notes are right, Cleo isn't watching Ben"
  tab.click("Dev, beat 1: blank")
  tab.click("Hint")
  expect remark_on(tab)[0] == "The cross on Ben → Dev is wrong"
  tab.click("Lift it")
  tab.click("Hint")
  expect remark_on(tab) == ["1 blink is wrong", "Look for the red rings on the chart."]
  expect ringed(tab, "wrong") == ["Dev, beat 1: lit"]
}

// Plays by hints and offers until the camp is solved, and gives each heading that offered a cross.
fn take_every_offer(tab: BrowserTab) -> List<Text> {
  var crosses = List<Text>()
  for _ in 0..20 {
    if tab.is_visible("Another camp") { break }
    if offers_on(tab).is_empty() { tab.click("Hint") }
    if offers_on(tab) == ["Cross it off"] { crosses.push(remark_on(tab)[0]) }
    tab.click(offers_on(tab)[0])
  }

  crosses
}

test "a hint offers the cross that its explanation needs, and no cross that none does" {
  tab = open_tab("/")
  watch(tab, "Dev", "Ada")
  tab.click("Carry blinks")
  tab.click("Hint")
  expect remark_on(tab) == [
    "The chart rules out Cleo → Dev",
    "Dev is dark on beat 7 (your blink), then Cleo is dark on beat 8: the same.",
    "Dev is dark on beat 4 (your blink), then Cleo is lit on beat 5: the opposite.",
    "Nobody both copies and swaps.",
  ]
  expect ringed(tab, "same") == ["Cleo, beat 8: dark", "Dev, beat 7: dark"]
  expect ringed(tab, "opposite") == ["Cleo, beat 5: lit", "Dev, beat 4: dark"]
  expect tab.is_visible("Who is Cleo watching?")
  tab.click("Cross it off")
  tab.click("Hint")
  expect remark_on(tab)[0] == "Take a look at Ben"
  tab.click("Show me")
  expect remark_on(tab)[1] == "Not Cleo: Cleo has no way back to Ada except through Ben."
  crosses = take_every_offer(tab)
  expect remark_on(tab)[0].starts_with("Solved!") and crosses == ["The chart rules out Edie → Ada"]
}

test "the last camp of a level can be solved by hints, and has no other after it" {
  tab = open_tab("/?level=cub&camp=99999")
  _ = take_every_offer(tab)
  expect remark_on(tab)[0] == "Solved! Ada said, “Look up, shooting stars”"
  expect tab.is_disabled("Another camp") and tab.is_enabled("Ripple again")
}
