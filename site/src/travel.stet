// Moving between camps. The address says which one is open, so links and the Back button work.
import router
import widgets/toasts
import ./game
import ./places { Place }
import ./progress

// An address that names no camp goes back to where the player left off.
pub fn wanted_place() -> Place {
  Place.read(router.query("level") else "", router.query("camp") else "")
    else progress.latest_place()
}

task follow_address {
  restart on router.url

  place = wanted_place()
  if place != game.place { game.open(place) }
  progress.note_visit(place)
  router.replace(place.address())
}

pub fn go_to(place: Place?) {
  if place is some(next) and next != game.place { router.push(next.address()) }
}

pub action share() {
  skip if running

  if await Clipboard.write(Window.address()) {
    toasts.show("Copied a link to this camp. Your notes aren't in it.", kind: :success)
  } else {
    toasts.show("The link couldn't be copied. Use the one in the address bar.", kind: :error)
  }
}
