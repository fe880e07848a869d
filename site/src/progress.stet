// What the browser remembers between visits.
import json { Json, RawJson }
import storage
import ./game
import ./places { Place, first_place }
import ./rules/board { Board, Notes }
import ./rules/level { Level }
import ./rules/puzzle { generate }

// `latest` has the camp that was last open at each level, and ends with the most recent.
data Progress { notes: Map<Text, Notes> = Map(), latest: List<Place> = [] }
Progress is Json

const storage_key = "who-watches-which-tent"

// The slot refuses the whole text for one entry that it can't read, such as a level from another
// version of the page. It then keeps a copy of that text, and starts from this instead.
var rescued = rescue(Storage.get(:local, storage_key) else "") else Progress {}

live store = storage.slot(storage_key, @rescued, on.outside_change: game.catch_up())

data Entries { notes: Map<Text, RawJson> = Map(), latest: List<RawJson> = [] }
Entries is Json

// The entries that can be read, of a text that has some that can't.
fn rescue(text: Str) -> Progress? {
  if json.try_decode<Progress>(text) is not none { return none }
  entries = try json.try_decode<Entries>(text)
  var notes = Map<Text, Notes>()
  for camp, entry in entries.notes {
    notes[camp] = json.try_decode<Notes>(entry.text()) else continue
  }

  latest = entries.latest.filter_map(entry => json.try_decode<Place>(entry.text()))
  Progress { notes, latest }
}

fn key_of(place: Place) -> Text { "{place.level.name} {place.number}" }

pub fn latest_place() -> Place { @store.value.latest.last() else first_place }

pub fn latest_place_at(level: Level) -> Place {
  @store.value.latest.first_where(place => place.level == level) else Place { level, number: 1 }
}

pub fn note_visit(place: Place) {
  @store.change(progress => {
    progress.latest.retain(other => other.level != place.level)
    progress.latest.push(place)
  })
}

pub fn saved_notes(place: Place) -> Notes? { @store.value.notes.get(key_of(place)) }

pub fn load_board(place: Place) -> Board {
  puzzle = generate(place.level, place.number)
  notes = saved_notes(place) else return Board(puzzle)
  Board.restore(puzzle, notes) else Board(puzzle)
}

pub fn save_notes(place: Place, notes: Notes) {
  @store.change(progress => progress.notes[key_of(place)] = copy notes)
}
