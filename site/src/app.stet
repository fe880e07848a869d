import widgets/tooltips
import ./views/blink_chart { BlinkChart }
import ./views/camp_map { CampMap }
import ./views/counselor { Counselor }
import ./views/lookout { Lookout }

view Page() {
  <div class="page dark">
    <header><h1>"Who Watches Which Tent"</h1></header>
    <main>
      <div class="outdoors"><CampMap/><Counselor/></div>
      <div class="notebook"><BlinkChart/><Lookout/></div>
    </main>
    <tooltips.Tooltips/>
  </div>
}
