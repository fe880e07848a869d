import browser
import icons { Icon }
import site
import widgets/toasts
import widgets/tooltips
import ./commands
import ./game
import ./solving_press
import ./travel
import ./views/blink_chart { BlinkChart }
import ./views/camp_map { CampMap }
import ./views/camp_picker { CampPicker }
import ./views/counselor { Counselor }
import ./views/help { HelpButton }
import ./views/lookout { Lookout, LookoutRoom }
import ./views/player { Player }
import ./views/route { Route }

// The built page works from any folder of a site.
const config = site.Config { base: "./" }

view Page() {
  <div class="page dark" on.mount={solving_press.guard(element)} on.keydown={commands.press(event)}>
    <header>
      <h1>"Who Watches Which Tent"</h1>
      <div class="picker"><CampPicker/></div>
      <div class="extras">
        <button
          class="ghost icon"
          aria-label="Copy a link"
          data-tip="Copy a link to this camp"
          on.click={travel.share()}
        >
          <Icon name={icons.link}/>
        </button>
        <HelpButton/>
      </div>
    </header>
    <main key={game.place}>
      <div class="outdoors">
        <section id="scene" class="panel scene" aria-label="Map"><CampMap/><Player/></section>
        <div class="speech"><Counselor/></div>
      </div>
      <div class="notebook">
        <BlinkChart/>
        <LookoutRoom>
          if game.is_solved { <Route/> } else { <Lookout/> }
        </LookoutRoom>
      </div>
    </main>
    <tooltips.Tooltips/>
    <toasts.ToastList/>
  </div>
}
