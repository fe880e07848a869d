import test_tabs { css, open_blank_tab, open_tab, wait }
import ./playing {
  chart_on, cross_off, first_clues, remark_on, save_elsewhere, saved_text, solve_first_camp,
  tally_on, unread_text, watch, watches_on,
}

with test_tabs

// This is in the form that players' browsers already hold, so it mustn't be edited.
const saved_long_ago: Str = embed "samples/progress.json"

test "notes that were saved long ago come back, in the camp that they were made in" {
  tab = open_blank_tab()
  save_elsewhere(tab, saved_long_ago, is_heard: false)
  tab.visit("/")
  expect tab.address().ends_with("?level=ranger&camp=4242")
  expect watches_on(tab) == "2 left, Dev, 3 left, 3 left, 4 left, 3 left, Juno, 3 left, 5 left"
  expect chart_on(tab)[2..4] == [".o..oo**", "o..oo**."]
  expect tally_on(tab) == ["2 of 9", "1 of 3", "26 of 80"]
  tab.click("Scout")
  expect tab.value("Camp number") == "77" and tally_on(tab)[0] == "0 of 7"
}

test "each camp keeps its own notes, and Undo doesn't reach into another" {
  tab = open_tab("/")
  solve_first_camp(tab)
  tab.click("Another camp")
  expect tally_on(tab)[0] == "0 of 5" and tab.is_disabled("Undo")
  tab.visit("/")
  expect tab.value("Camp number") == "2"
  tab.click("Previous camp")
  expect remark_on(tab)[0].starts_with("Solved!")
  tab.click("Start over")
  tab.reload()
  expect chart_on(tab) == first_clues
}

test "two tabs on one camp keep each other's moves, and a tab on another is left alone" {
  (first, second, elsewhere) = (open_tab("/"), open_tab("/"), open_tab("/?level=cub&camp=2"))
  watch(first, "Dev", "Ada")
  wait(1s)
  watch(second, "Finn", "Ada")
  wait(1s)
  expect first.texts(css(".watched")) == ["sender", "2 left", "2 left", "Ada", "2 left", "Ada"]
    and first.is_disabled("Undo")
  expect tally_on(elsewhere)[0] == "0 of 5"
}

test "saved notes that are damaged, or that have an arrow through a tree, are set aside" {
  tab = open_tab("/")
  watch(tab, "Ben", "Dev")
  saved = saved_text(tab) else ""
  expect saved.contains("[null,3,")
  save_elsewhere(tab, each(saved.replace("[null,3,", "[null,0,"), Text("oops")), is_heard: false)
  tab.reload()
  expect chart_on(tab) == first_clues and tally_on(tab)[0] == "0 of 5"
}

test "saved notes that have an arrow both drawn and crossed off are set aside" {
  tab = open_tab("/")
  watch(tab, "Ben", "Dev")
  cross_off(tab, "Ben", "Cleo")
  saved = saved_text(tab) else ""
  expect saved.contains(`"crosses":[[1,2]]`)
  save_elsewhere(tab, saved.replace("[[1,2]]", "[[1,3]]"), is_heard: false)
  tab.reload()
  expect watches_on(tab) == "2 left, 2 left, 3 left, 2 left, 2 left"
}

test "a save that can't be read at all is quietly set aside, and new notes are saved" {
  tab = open_blank_tab()
  save_elsewhere(tab, "oops", is_heard: false)
  tab.visit("/")
  expect tab.address() == "/?level=cub&camp=1" and tally_on(tab)[2] == "15 of 48"
  expect tab.screen() == open_tab("/", browser: "new").screen()
  watch(tab, "Dev", "Ada")
  tab.reload()
  expect watches_on(tab) == "2 left, 2 left, Ada, 2 left, 2 left" and unread_text(tab) == "oops"
}

// The pinned camps can't change, so a new version's way to offer others is to add a level.
test "going back to this version from one that had another level loses nobody's notes" {
  tab = open_blank_tab()
  newer = saved_long_ago.replace(`"level": "scout"`, `"level": "guide"`)
  expect newer != saved_long_ago
  save_elsewhere(tab, newer, is_heard: false)
  tab.visit("/?level=ranger&camp=4242")
  expect tally_on(tab) == ["2 of 9", "1 of 3", "26 of 80"]

  // The first save keeps a copy of the text that it replaces.
  tab.click("Next camp")
  expect unread_text(tab) == newer
}

// Each of these has one part of a saved entry replaced by some other value.
fn damaged_forms(entry: Str, parts: [Str]) -> List<Text> {
  (parts + [entry]).flat_map(part => {
    expect entry.contains(part)
    ["null", "0", `"odd"`, "[[]]", `{"odd":1}`].map(other => entry.replace(part, other))
  })
}

// The notes that were saved long ago, each time along with one damaged entry.
fn damaged_saves() -> List<Text> {
  notes =
    `{"arrows":[null,3],"habits":["copies"],"chart":[["lit",null,null,null,null,null,null,null]]}`
  bad_notes = damaged_forms(notes, ["3", "[null,3]", `"copies"`, `"lit"`, "null"])
  bad_places = damaged_forms(`{"level":"cub","number":5}`, [`"cub"`, "5"])
  [
    (`"notes": {`, bad_notes.map(bad => "\"cub 5\":{bad},")),
    (`"latest": [`, bad_places.map(bad => "{bad},")),
  ].flat_map(((list, entries)) => {
    expect saved_long_ago.contains(list)
    entries.map(entry => saved_long_ago.replace(list, "{list}{entry}"))
  })
}

test "whatever is wrong with one saved entry, the others are kept, and are saved again" {
  set_time_limit(120s)
  saves = damaged_saves()
  tab = open_blank_tab()
  save_elsewhere(tab, saves[each(0..saves.size)], is_heard: false)
  tab.visit("/?level=cub&camp=5")
  tab.visit("/?level=ranger&camp=4242")
  expect tally_on(tab) == ["2 of 9", "1 of 3", "26 of 80"]
  tab.click("Scout")
  expect tab.value("Camp number") == "77"
}

test "whatever is wrong with one entry, an open tab keeps the others, even if it misses the save" {
  set_time_limit(120s)
  (is_heard, moves_first) = (each(true, false), each(true, false))
  latest = `[{ "level": "scout", "number": 77 }, { "level": "ranger", "number": 4242 }]`
  bad_lists = damaged_forms(latest, []).map(bad => saved_long_ago.replace(latest, bad))
  tab = open_tab("/?level=ranger&camp=4241")
  tab.click("Pause")
  for saved in damaged_saves() + bad_lists {
    save_elsewhere(tab, "\{\}")
    save_elsewhere(tab, saved, is_heard: is_heard)
    if moves_first { tab.click(css("#square-0-0")) }
    tab.click("Next camp")
    expect tally_on(tab) == ["2 of 9", "1 of 3", "26 of 80"]
    expect (saved_text(tab) else "").contains(`"ranger 4242":`)
    tab.click("Previous camp")
  }
}

test "a tab that's open when a newer version saves another level loses nobody's notes" {
  tab = open_tab("/")
  watch(tab, "Dev", "Ada")
  tab.click("Scout")
  saved = saved_text(tab) else ""
  newer = saved.replace(`"latest":[`, `"latest":[{"level":"guide","number":1},`)
  expect newer != saved
  save_elsewhere(tab, newer, is_heard: each(true, false))
  wait(1s)
  tab.click("Cub")
  tab.reload()
  expect tally_on(tab)[0] == "1 of 5"
}

test "a tab that's already open keeps another camp's notes from a save with a level it can't read" {
  tab = open_tab("/?level=cub&camp=1")
  newer = saved_long_ago.replace(`"level": "scout"`, `"level": "guide"`)
  save_elsewhere(tab, newer)
  watch(tab, "Dev", "Ada")
  for _ in 0..2 {
    tab.click("Ranger")
    tab.type("Camp number", "4242")
    tab.press("enter")
    expect tally_on(tab) == ["2 of 9", "1 of 3", "26 of 80"]
    tab.click("Cub")
    expect watches_on(tab) == "2 left, 2 left, Ada, 2 left, 2 left"
    tab.reload()
  }

  expect unread_text(tab) == newer
}

test "a tab takes up another's move in its own camp, from a save with an entry that it can't read" {
  tab = open_tab("/?level=ranger&camp=4242")
  save_elsewhere(tab, saved_long_ago.replace(`"scout"`, `"guide"`))
  wait(1s)
  expect tally_on(tab) == ["2 of 9", "1 of 3", "26 of 80"]
}

test "the copy is of the latest text that couldn't be read, and outlasts saves of whole ones" {
  tab = open_tab("/")
  for damaged in [Text("oops"), saved_long_ago.replace(`"scout"`, `"guide"`), Text("oops again")] {
    save_elsewhere(tab, damaged)
    tab.click("Next camp")
    expect unread_text(tab) == damaged
  }

  save_elsewhere(tab, saved_long_ago)
  for _ in 0..2 { tab.click("Next camp") }

  expect unread_text(tab) == "oops again"
}

test "while the storage is full a damaged text stays, and it's copied once a save replaces it" {
  (tab, damaged) = (open_tab("/"), saved_long_ago.replace(`"scout"`, `"guide"`))
  save_elsewhere(tab, damaged)
  tab.set_storage_full(true)
  watch(tab, "Dev", "Ada")
  expect saved_text(tab) == damaged and unread_text(tab) is none
  tab.set_storage_full(false)
  watch(tab, "Finn", "Ada")
  expect saved_text(tab) != damaged and unread_text(tab) == damaged
}
