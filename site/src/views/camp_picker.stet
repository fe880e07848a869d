import icons { Icon }
import ../game
import ../progress
import ../rules/level { Level }
import ../travel

pub view CampPicker() {
  <nav aria-label="Camps">
    <div class="segmented" role="group" aria-label="Level">
      for level in Level.all {
        <button
          aria-pressed={game.place.level == level}
          data-tip="{level.tents} tents, {level.mischief.with_noun("mischief maker", "mischief makers")}"
          on.click={if level != game.place.level { travel.go_to(progress.latest_place_at(level)) }}
        >
          {level.title}
        </button>
      }
    </div>
    <div class="stepper">
      <Step camps={-1} label="Previous camp"/>
      <NumberField key={game.place.number}/>
      <Step camps={1} label="Next camp"/>
    </div>
  </nav>
}

view Step(camps: Int, label: Str) {
  <button
    class="ghost icon"
    aria-label={label}
    data-tip={label}
    disabled={game.place.plus(camps) is none}
    on.click={travel.go_to(game.place.plus(camps))}
  >
    <Icon name={if camps < 0 { icons.chevron_left } else { icons.chevron_right }}/>
  </button>
}

view NumberField() {
  <label>
    <span>"Camp"</span>
    <input
      inputmode="numeric"
      autocomplete="off"
      aria-label="Camp number"
      value={travel.typed_number else "{game.place.number}"}
      on.input={travel.type_number(value)}
      on.change={travel.go_to_typed_number()}
    />
  </label>
}
