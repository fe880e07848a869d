// Plays the chart on the map, beat by beat. Once the camp is solved, the message sets out afresh
// from the sender, and ripples through it.
import ./game
import ./rules/camp { Tent }
import ./rules/chart { Beat, Blink, beat_after }
import ./solving_press

pub const beat_ms = 800

pub var beat: Beat = 0
pub var is_playing = not Window.matches_media("(prefers-reduced-motion: reduce)")

// How many beats ago the ripple set out, until it has reached everyone.
var ripple_age: Int? = none

// What each tent shows on the map.
pub live blinks: List<Blink?> = List.filled_by(game.camp.tents.size, tent => {
  if is_waiting(tent) { Blink.dark } else { game.board.notes.chart[tent][@beat] }
})

// Whether the ripple has yet to reach this tent.
pub fn is_waiting(tent: Tent) -> Bool {
  age = @ripple_age else return false
  game.is_solved and age < game.board.puzzle.answer.campers[tent].hops
}

task keep_time {
  run while @is_playing
  restart on @beat, @ripple_age

  await sleep(Duration.from_ms(beat_ms))
  @beat = beat_after(@beat)
  @ripple_age = if @ripple_age is some(age) and age < game.camp.tents.size { age + 1 } else { none }
}

task celebrate {
  run while game.is_solved
  restart on game.place

  // A camp that was solved earlier doesn't start a map that's being kept still.
  if game.has_moved or @is_playing { start_ripple() } else { hold_at(@beat) }

  // On a phone, the last move is made well below the map.
  if game.has_moved {
    solving_press.note_solve()
    Window.scroll_into_view("scene")
  }
}

pub fn start_ripple() { (@beat, @ripple_age, @is_playing) = (0, 0, true) }

pub fn toggle() { @is_playing = not @is_playing }

pub fn hold_at(beat: Beat) { (@beat, @ripple_age, @is_playing) = (beat, none, false) }
