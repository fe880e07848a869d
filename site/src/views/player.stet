// The strip under the map, which chooses the beat that the map shows.
import icons { Icon }
import ../chimes
import ../playback
import ../rules/chart { beats }

pub view Player() {
  live label = if playback.is_playing { "Pause" } else { "Play" }

  <div class="player">
    <button class="ghost icon" aria-label={@label} data-tip={@label} on.click={playback.toggle()}>
      <Icon name={if playback.is_playing { icons.pause } else { icons.play }}/>
    </button>
    <span class="muted">"Beat"</span>
    for beat in 0..beats {
      <button
        class="plain pip"
        aria-label="Show beat {beat + 1}"
        aria-current={if playback.beat == beat { "step" }}
        on.click={playback.hold_at(beat)}
      >
        "{beat + 1}"
      </button>
    }
    <button
      class="ghost icon"
      aria-label="Sound"
      data-tip="Sound"
      aria-pressed={chimes.is_on}
      on.click={chimes.toggle()}
    >
      <Icon name={if chimes.is_on { icons.volume_2 } else { icons.volume_x }}/>
    </button>
  </div>
}
