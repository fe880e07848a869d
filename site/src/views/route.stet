// Once the camp is solved, this lists the tents in the order that the message reaches them.
import ../game
import ../names { name_of }
import ../playback
import ./mask { Mask }

pub view Route() {
  live campers = game.board.puzzle.answer.campers
  live furthest = @campers.map(camper => camper.hops).max() else 0

  <section class="panel">
    <h2>"How the message traveled"</h2>
    <ol>
      for hops in 0..=@furthest {
        <li>
          <span class="delay">
            if hops == 0 { "Sent by" } else { "{hops.with_noun("beat", "beats")} late" }
          </span>
          for tent in game.camp.tents_where(it => @campers[it].hops == hops) {
            <span class="stop" class.lit={playback.blinks[tent] == :lit}>
              {name_of(tent)}
              if game.board.notes.habits[tent] == :swaps { <Mask/> }
            </span>
          }
        </li>
      }
    </ol>
  </section>
}
