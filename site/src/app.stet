import widgets/tooltips
import ./game
import ./views/blink_chart { BlinkChart }
import ./views/camp_map { CampMap }
import ./views/counselor { Counselor }
import ./views/lookout { Lookout }
import ./views/player { Player }

view Page() {
  <div class="page dark">
    <header><h1>"Who Watches Which Tent"</h1></header>
    <main>
      <div class="outdoors">
        <section class="panel scene" aria-label="Map"><CampMap/><Player/></section><Counselor/>
      </div>
      <div class="notebook">
        <BlinkChart/>if not game.is_solved { <Lookout/> }
      </div>
    </main>
    <tooltips.Tooltips/>
  </div>
}
