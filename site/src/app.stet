import widgets/tooltips
import ./views/blink_chart { BlinkChart }
import ./views/camp_map { CampMap }
import ./views/counselor { Counselor }

view Page() {
  <div class="page dark">
    <header><h1>"Who Watches Which Tent"</h1></header>
    <main>
      <div class="outdoors"><CampMap/><Counselor/></div>
      <div class="notebook"><BlinkChart/></div>
    </main>
    <tooltips.Tooltips/>
  </div>
}
