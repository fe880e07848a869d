import ../game
import ../names { name_of }
import ../playback
import ../remarks { Offer }

pub view Counselor() {
  <section class="panel counselor" data-tone={game.remark.tone.name} aria-label="Counselor">
    <div class="words" role="status">
      <h2>{game.remark.title}</h2>
      for i, line in game.remark.lines key i { <p>{line}</p> }
    </div>
    <div class="buttons">
      if game.remark.offer is some(offer) { <OfferButton offer={offer}/> }
    </div>
  </section>
}

view OfferButton(offer: Offer) {
  match offer {
    :set_habit(tent, habit) => <button class="primary" on.click={game.set_habit(tent, habit)}>
      if habit == :swaps { "Mark {name_of(tent)}" } else { "Unmark {name_of(tent)}" }
    </button>
    :replay => <button on.click={playback.start_ripple()}>"Ripple again"</button>
  }
}
