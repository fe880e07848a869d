// What the selected tent can see. Its neighbors' rows are slid one beat to the right, so that a
// blink sits in the same column as the one that would repeat it.
import icons { Icon }
import ../game
import ../names { name_of }
import ../rules/camp { Tent, sender }
import ../rules/chart { Beat, Blink, beat_before, beats }
import ./bulb { Bulb }

// Room for the camp's tallest lookout, so that the page's height doesn't depend on what's in it.
pub view LookoutRoom(children: view()) {
  live most_in_view = game.camp.views.map(view => view.size).max() else 0

  <div class="study" style.--most-in-view={@most_in_view}>children()</div>
}

pub view Lookout() {
  <section class="panel" aria-label="Lookout">
    match game.selected {
      none => <Prompt>"Pick a tent to line its blinks up with the tents that it can see."</Prompt>
      some(tent) if tent == sender => <Prompt>
        "{name_of(sender)} sends the message, and watches nobody. Pick another tent."
      </Prompt>
      some(tent) => <Comparison key={tent} watcher={tent}/>
    }
  </section>
}

view Prompt(children: view()) {
  <p class="prompt"><Icon name={icons.binoculars}/>children()</p>
  <ul class="legend" aria-label="Key to the chart">
    <li><Bulb blink={Blink.lit} is_clue={true}/>"Seen lit"</li>
    <li><Bulb blink={Blink.dark} is_clue={true}/>"Seen dark"</li>
    <li><Bulb blink={Blink.lit}/>"Your blink"</li>
    <li><Bulb blink={none}/>"Press to fill in"</li>
  </ul>
}

view Comparison(watcher: Tent) {
  live is_mischief = game.board.notes.habits[watcher] == :swaps

  <header>
    <h2>"Who is {name_of(watcher)} watching?"</h2>
    <label>
      <input
        type="checkbox"
        role="switch"
        checked={@is_mischief}
        on.change={game.set_habit(watcher, if checked { :swaps } else { :copies })}
      />
      "Mischief maker"
    </label>
  </header>
  <div class="strip own">
    <span class="name">{name_of(watcher)}</span>
    for beat in 0..beats { <Blip watcher={watcher} tent={watcher} beat={beat}/> }
    <button
      class="small trace"
      data-tip="Find the tents that can only get the message through {name_of(watcher)}"
      on.click={game.trace_back(watcher)}
    >
      "Trace back"
    </button>
  </div>
  <p class="caption">"In view, one beat earlier:"</p>
  for target in game.camp.views[watcher] { <Neighbor watcher={watcher} target={target}/> }
}

// A notice takes the place of a line of beat numbers: the next row's, its own or the one before.
type Line = next | own | previous

// The pixels that a notice needs: lookout.css's --number-height and --strip-gap at the usual text
// size, and one to spare. Change it along with those. A test fails if it's too small.
const notice_height = 22.0

// The lowest of those that's in the window, for the Watch that was pressed.
fn line_in_sight(press: PointerEvent) -> Line {
  room = F64(Window.size().1) - (press.client_y - press.y)
  if room >= press.height + notice_height { return :next }
  if room >= notice_height { :own } else { :previous }
}

view Neighbor(watcher: Tent, target: Tent) {
  var notice_line = Line.next
  live is_watched = game.board.notes.arrows[watcher] == target
  live is_crossed_off = game.board.is_crossed_off(watcher, target)

  <div class="strip" id="strip-{target}" class.crossed-off={@is_crossed_off}>
    <span class="name">{name_of(target)}</span>
    for beat in 0..beats {
      <Blip watcher={watcher} tent={target} beat={beat_before(beat)}/>
    }
    <button
      class="small watch"
      aria-label="Watch {name_of(target)}"
      aria-pressed={@is_watched}
      on.click={
        @notice_line = line_in_sight(event)
        if @is_watched { game.erase_arrow(watcher) } else { game.draw_arrow(watcher, target) }
      }
    >
      if @is_watched { <span>"Watch"<span class="roomy">"ing"</span></span> } else { "Watch" }
    </button>
    <button
      class="small cross-off"
      aria-label="Cross off {name_of(target)}"
      aria-pressed={@is_crossed_off}
      data-tip={if @is_crossed_off { "Lift the cross" } else { "Cross off" }}
      on.click={
        if @is_crossed_off {
          game.lift_cross(watcher, target)
        } else {
          game.cross_off(watcher, [target])
        }
      }
    >
      <Icon name={icons.x}/>
    </button>
    if game.remark.notice_by(:watch(watcher, target)) is some(notice) {
      <p class="rejection" data-line={@notice_line.name}>{notice}</p>
    }
  </div>
}

view Blip(watcher: Tent, tent: Tent, beat: Beat) {
  live blink = game.board.notes.chart[tent][beat]

  <span class="blip" role="img" aria-label="Beat {beat + 1}: {@blink?.name else "blank"}">
    <small>"{beat + 1}"</small>
    <Bulb
      blink={@blink}
      is_clue={game.board.is_clue(tent, beat)}
      ring={game.remark.ring_at(tent, beat, lookout_of: watcher)}
    />
  </span>
}
