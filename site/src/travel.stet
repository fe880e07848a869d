// Moving between camps. The address says which one is open, so links and the Back button work.
import router
import widgets/toasts
import ./game
import ./places { Place, last_number }
import ./progress

fn named_place() -> Place? {
  Place.read(try router.query("level"), try router.query("camp"))
}

fn is_address_damaged() -> Bool {
  named_place() is none and (router.query("level") is not none or router.query("camp") is not none)
}

// An address that names no camp goes back to where the player left off.
pub fn wanted_place() -> Place { named_place() else progress.latest_place() }

task follow_address {
  restart on router.url

  place = wanted_place()
  if place != game.place {
    report_damaged_link.stop()
    game.open(place)
  }

  if is_address_damaged() { report_damaged_link(place) }
  progress.note_visit(place)
  router.replace(place.address())
}

// A link may be opened in a tab that's only looked at later. So this stays until it's dismissed, or
// another camp is opened.
action report_damaged_link(opened: Place) {
  restart if running

  notice = "That link named no camp, so {opened.level.title} {opened.number} is open instead."
  _ = await toasts.show_with_button(notice, "OK", kind: :warning, duration: 0s)
}

pub fn go_to(place: Place?) {
  if place is some(next) and next != game.place { router.push(next.address()) }
}

// A camp's number that's been typed, and will be opened on Enter or when its field loses the focus.
pub var typed_number: Text? = none

pub fn type_number(text: Str) { @typed_number = text }

pub fn drop_typed_number() { @typed_number = none }

task drop_on_leaving {
  restart on game.place

  drop_typed_number()
}

pub fn go_to_typed_number() {
  number = @typed_number.take() else return
  if Place.read(game.place.level.name, number.trim()) is some(place) {
    go_to(place)
  } else {
    toasts.show("Camps are numbered from 1 to {last_number.with_commas()}.", kind: :warning)
  }
}

pub action share() {
  skip if running

  if await Clipboard.write(Window.address()) {
    toasts.show("Copied a link to this camp. Your notes aren't in it.", kind: :success)
  } else {
    toasts.show("The link couldn't be copied. Use the one in the address bar.", kind: :error)
  }
}
