// What the browser remembers between visits.
import json { Json, RawJson }
import storage
import ./game
import ./places { Place, first_place }
import ./rules/board { Board, Notes }
import ./rules/level { Level }
import ./rules/puzzle { generate }
import ./unread

// `latest` has the camp that was last open at each level, and ends with the most recent.
data Progress { notes: Map<Text, Notes> = Map(), latest: List<Place> = [] }
Progress is Json

const storage_key = "who-watches-which-tent"

live store =
  storage.slot(storage_key, Progress {}, from_text: read_saved, on.outside_change: game.catch_up())

fn read_saved(text: Str) -> Progress? {
  if read_whole(text) is some(whole) { whole } else { read_entries(text) }
}

fn read_whole(text: Str) -> Progress? { json.try_decode<Progress>(text) }

data Entries { notes: Map<Text, RawJson> = Map(), latest: RawJson? = none }
Entries is Json

// Leaves out each entry that can't be read, such as a level from another version of the page.
fn read_entries(text: Str) -> Progress? {
  entries = try json.try_decode<Entries>(text)
  var notes = Map<Text, Notes>()
  for camp, entry in entries.notes {
    notes[camp] = json.try_decode<Notes>(entry.text()) else continue
  }

  places = json.try_decode<List<RawJson>>(entries.latest?.text() else "") else []
  Progress { notes, latest: places.filter_map(entry => json.try_decode<Place>(entry.text())) }
}

// Every save goes through here, so that one that drops an entry leaves a copy of it.
fn save(change: pure fn(edit Progress)) {
  unread.keep_copy(
    storage_key,
    text => read_whole(text) is not none,
    () => {
      @store.change(change)
      not @store.has_failed
    },
  )
}

fn key_of(place: Place) -> Text { "{place.level.name} {place.number}" }

pub fn latest_place() -> Place { @store.value.latest.last() else first_place }

pub fn latest_place_at(level: Level) -> Place {
  @store.value.latest.first_where(place => place.level == level) else Place { level, number: 1 }
}

pub fn note_visit(place: Place) {
  save(progress => {
    progress.latest.retain(other => other.level != place.level)
    progress.latest.push(place)
  })
}

pub fn saved_notes(place: Place) -> Notes? { @store.value.notes.get(key_of(place)) }

pub fn load_board(place: Place) -> Board {
  puzzle = generate(place.level, place.number)
  notes = saved_notes(place) else return Board(puzzle)
  Board.restore(puzzle, notes) else Board(puzzle)
}

pub fn save_notes(place: Place, notes: Notes) {
  save(progress => progress.notes[key_of(place)] = copy notes)
}
