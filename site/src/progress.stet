// What the browser remembers between visits.
import json { Json }
import storage
import ./game
import ./places { Place, first_place }
import ./rules/board { Board, Notes }
import ./rules/level { Level }
import ./rules/puzzle { generate }

// `latest` has the camp that was last open at each level, and ends with the most recent.
data Progress { notes: Map<Text, Notes> = Map(), latest: List<Place> = [] }
Progress is Json

live store = storage.slot("who-watches-which-tent", Progress {}, on.outside_change: game.catch_up())

fn key_of(place: Place) -> Text { "{place.level.name} {place.number}" }

pub fn latest_place() -> Place { @store.value.latest.last() else first_place }

pub fn latest_place_at(level: Level) -> Place {
  @store.value.latest.first_where(place => place.level == level) else Place { level, number: 1 }
}

pub fn note_visit(place: Place) {
  @store.change(progress => {
    progress.latest.retain(other => other.level != place.level)
    progress.latest.push(place)
  })
}

pub fn saved_notes(place: Place) -> Notes? { @store.value.notes.get(key_of(place)) }

pub fn load_board(place: Place) -> Board {
  puzzle = generate(place.level, place.number)
  notes = saved_notes(place) else return Board(puzzle)
  Board.restore(puzzle, notes) else Board(puzzle)
}

pub fn save_notes(place: Place, notes: Notes) {
  @store.change(progress => progress.notes[key_of(place)] = copy notes)
}
