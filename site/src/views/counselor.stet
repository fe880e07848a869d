import icons { Icon }
import ../game
import ../names { name_of }
import ../playback
import ../speech/remark { Offer }
import ../travel

pub view Counselor() {
  <section class="panel counselor" data-tone={game.remark.tone.name} aria-label="Counselor">
    <div class="words" role="status">
      <h2>{game.remark.title}</h2>
      for i, line in game.remark.lines key i { <p>{line}</p> }
    </div>
    <div class="buttons" tabindex="-1">
      if game.is_solved {
        <button disabled={game.place.plus(1) is none} on.click={travel.go_to(game.place.plus(1))}>
          "Another camp"
        </button>
      } else {
        <button on.click={game.ask_for_hint()}><Icon name={icons.lightbulb}/>"Hint"</button>
      }
      // One offer often leads to another, which a double click mustn't take unread.
      if game.remark.offer is some(offer) {
        <button class="primary" on.click={if event.click_count < 2 { accept(offer) }}>
          {label_of(offer)}
        </button>
      }
    </div>
  </section>
}

fn label_of(offer: Offer) -> Text {
  match offer {
    :set_habit(tent, :swaps) => "Mark {name_of(tent)}"
    :set_habit(tent, :copies) => "Unmark {name_of(tent)}"
    :erase_arrow(_) => "Erase it"
    :cross_off(_, targets) => if targets.size == 1 { "Cross it off" } else { "Cross them off" }
    :lift_cross(_, _) => "Lift it"
    :rub_out(_) => "Rub out"
    :explain(_, _) => "Show me"
    :draw(_, _) => "Draw it"
    :carry => "Carry them"
    :replay => "Ripple again"
  }
}

fn accept(offer: Offer) {
  match offer {
    :set_habit(tent, habit) => game.set_habit(tent, habit)
    :erase_arrow(tent) => game.erase_arrow(tent)
    :cross_off(watcher, targets) => game.cross_off(watcher, targets)
    :lift_cross(watcher, target) => game.lift_cross(watcher, target)
    :rub_out(squares) => game.rub_out(squares)
    :explain(tent, watch) => game.explain(tent, watch)
    :draw(tent, watch) => game.draw_watch(tent, watch)
    :carry => game.carry_blinks()
    :replay => playback.start_ripple()
  }
}
