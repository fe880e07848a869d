// The chart of tents against beats, where the player fills in blinks.
import icons { Icon }
import ../game
import ../names { name_of }
import ../playback
import ../rules/camp { Tent, sender }
import ../rules/chart { Beat, beats, count_known }
import ../rules/last_arrows { has_last_arrows }
import ./bulb { Bulb }
import ./mask { Mask }

pub view BlinkChart() {
  // The chart is one stop for the Tab key, and the arrow keys move within it.
  var cursor: (Tent, Beat) = (1, 0)

  <section class="panel" aria-label="Chart">
    <Tally/>
    <table>
      <thead>
        <tr>
          <th scope="col" class="name">"Beat"</th>
          for beat in 0..beats {
            <th scope="col" class.now={playback.beat == beat}>"{beat + 1}"</th>
          }
          <th scope="col" class="watches">"Watches"</th>
        </tr>
      </thead>
      <tbody>
        for tent in 0..game.camp.tents.size { <ChartRow tent={tent} cursor={edit @cursor}/> }
      </tbody>
    </table>
    <div class="toolbar"><LastArrows/><Tools/></div>
  </section>
}

view ChartRow(tent: Tent, edit cursor: (Tent, Beat)) {
  <tr class.chosen={game.selected == tent} class.waiting={playback.is_waiting(tent)}>
    <th scope="row" class="name">
      <button
        class="plain"
        class.sender={tent == sender}
        tabindex="-1"
        on.click={game.select(tent)}
      >
        {name_of(tent)}
        if game.board.notes.habits[tent] == :swaps { <Mask/> }
      </button>
    </th>
    for beat in 0..beats {
      <td class.now={game.is_solved and playback.beat == beat}>
        <Square tent={tent} beat={beat} cursor={edit @cursor}/>
      </td>
    }
    <td class="watches" class.clashing={game.board.clash_of(tent) is not none}>
      <Watched tent={tent}/>
    </td>
  </tr>
}

view Watched(tent: Tent) {
  <span class="watched">
    match game.board.notes.arrows[tent] {
      some(target) => "{name_of(target)}"
      none => <span class="muted">
        if tent == sender { "sender" } else { "{game.board.neighbors_left(tent).size} left" }
      </span>
    }
  </span>
}

view Square(tent: Tent, beat: Beat, edit cursor: (Tent, Beat)) {
  live blink = game.board.notes.chart[tent][beat]
  live is_clue = game.board.is_clue(tent, beat)

  <button
    class="plain square"
    id="square-{tent}-{beat}"
    aria-label="{name_of(tent)}, beat {beat + 1}: {@blink?.name else "blank"}"
    aria-disabled={@is_clue}
    tabindex={if @cursor == (tent, beat) { 0 } else { -1 }}
    on.focus={@cursor = (tent, beat)}
    on.click={game.cycle_blink(tent, beat)}
    on.keydown={press_in_square(event, tent, beat)}
  >
    <Bulb blink={@blink} is_clue={@is_clue} ring={game.remark.ring_at(tent, beat)}/>
  </button>
}

fn press_in_square(event: KeyEvent, tent: Tent, beat: Beat) {
  if event.ctrl or event.meta or event.alt { return }
  match event.key {
    "ArrowUp" => focus_square(tent - 1, beat)
    "ArrowDown" => focus_square(tent + 1, beat)
    "ArrowLeft" => focus_square(tent, beat - 1)
    "ArrowRight" => focus_square(tent, beat + 1)
    "Backspace" | "Delete" => game.set_blink(tent, beat, none)
    else => return
  }

  event.prevent_default()
}

fn focus_square(tent: Int, beat: Int) {
  Window.focus("square-{tent.floor_mod(game.camp.tents.size)}-{beat.floor_mod(beats)}")
}

view Tally() {
  live notes = game.board.notes
  live arrows = @notes.arrows.count(arrow => arrow is not none)
  live marked = @notes.habits.count(habit => habit == :swaps)

  <dl class="tally">
    <div><dt>"Arrows"</dt><dd>"{@arrows} of {@notes.arrows.size - 1}"</dd></div>
    <div>
      <dt>"Mischief makers"</dt><dd>"{@marked} of {game.board.puzzle.answer.count_mischief()}"</dd>
    </div>
    <div>
      <dt>"Blinks"</dt><dd>"{count_known(@notes.chart)} of {@notes.chart.size * beats}"</dd>
    </div>
  </dl>
}

view LastArrows() {
  <div class="row last-arrows">
    <button
      data-tip="Draw the arrow of every tent that has 1 left"
      disabled={not has_last_arrows(game.board)}
      on.click={game.draw_last_arrows()}
    >
      "Draw last arrows"
    </button>
    if game.remark.notice_by(:last_arrows) is some(notice) { <p class="refusal">{notice}</p> }
  </div>
}

view Tools() {
  <div class="row tools">
    <button
      class="primary"
      data-tip="Fill in every blink that follows from your arrows"
      disabled={not game.board.can_carry()}
      on.click={game.carry_blinks()}
    >
      <Icon name={icons.flashlight}/>"Carry blinks"
    </button>
    if game.remark.notice_by(:carry) is some(notice) { <p class="refusal">{notice}</p> }
    <button
      class="ghost icon end"
      aria-label="Undo"
      data-tip="Undo"
      disabled={not game.history.can_undo()}
      on.click={game.undo_move()}
    >
      <Icon name={icons.undo_2}/>
    </button>
    <button
      class="ghost icon"
      aria-label="Redo"
      data-tip="Redo"
      disabled={not game.history.can_redo()}
      on.click={game.redo_move()}
    >
      <Icon name={icons.redo_2}/>
    </button>
    <button
      class="ghost icon"
      aria-label="Start over"
      data-tip="Start over"
      on.click={game.start_over()}
    >
      <Icon name={icons.eraser}/>
    </button>
  </div>
}
