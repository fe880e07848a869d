import icons { Icon }
import widgets/toasts
import ../game
import ../places { Place, last_number }
import ../progress
import ../rules/level { Level }
import ../travel

pub view CampPicker() {
  <nav aria-label="Camps">
    <div class="segmented" role="group" aria-label="Level">
      for level in Level.all {
        <button
          aria-pressed={game.place.level == level}
          data-tip="{level.tents} tents, {level.mischief.with_noun("mischief maker", "mischief makers")}"
          on.click={if level != game.place.level { travel.go_to(progress.latest_place_at(level)) }}
        >
          {level.title}
        </button>
      }
    </div>
    <div class="stepper">
      <Step camps={-1} label="Previous camp"/>
      <NumberField key={game.place.number}/>
      <Step camps={1} label="Next camp"/>
    </div>
  </nav>
}

view Step(camps: Int, label: Str) {
  <button
    class="ghost icon"
    aria-label={label}
    data-tip={label}
    disabled={game.place.plus(camps) is none}
    on.click={travel.go_to(game.place.plus(camps))}
  >
    <Icon name={if camps < 0 { icons.chevron_left } else { icons.chevron_right }}/>
  </button>
}

// A number that's been typed, and will be opened on Enter or when its field loses the focus.
var typed: Text? = none

pub fn drop_typed_number() { @typed = none }

task drop_on_leaving {
  restart on game.place

  drop_typed_number()
}

view NumberField() {
  fn go() {
    number = @typed.take() else return
    if Place.read(game.place.level.name, number.trim()) is some(place) {
      travel.go_to(place)
    } else {
      toasts.show("Camps are numbered from 1 to {last_number.with_commas()}.", kind: :warning)
    }
  }

  <label>
    <span>"Camp"</span>
    <input
      inputmode="numeric"
      autocomplete="off"
      aria-label="Camp number"
      value={@typed else "{game.place.number}"}
      on.input={@typed = value}
      on.change={go()}
    />
  </label>
}
