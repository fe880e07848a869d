// Dragging an arrow from one tent to another. `follow` and `drop` take the events of the whole map.
import ../game
import ../rules/camp { Tent }
import ../rules/geometry { Point, are_within }
import ../rules/pitching { field_height, field_width }

// The arrow's tip snaps to a tent that's this near.
const snap_distance = 60

// Until the pointer has gone this many pixels, it's a click or a tap, whatever tent is near it.
const least_travel = 16.0

// `origin` is where the press began, in the window.
pub data Drag { pointer: Int, origin: (F64, F64), watcher: Tent, target: Tent? = none, tip: Point }

pub var drag: Drag? = none

task let_go_on_leaving {
  restart on game.place

  cancel()
}

pub fn start(event: PointerEvent, watcher: Tent) {
  if event.button != 0 { return }
  game.select(watcher)
  origin = (event.client_x, event.client_y)
  @drag = Drag { pointer: event.id, origin, watcher, tip: game.camp.tents[watcher] }
}

pub fn follow(event: PointerEvent) {
  held = @drag else return
  if held.pointer != event.id { return }
  if (event.client_x - held.origin.0).hypot(event.client_y - held.origin.1) < least_travel {
    @drag = Drag { ..held, target: none, tip: game.camp.tents[held.watcher] }
    return
  }

  scale = F64(field_width) / event.width
  spot = Point {
    x: (event.x * scale).to_int_clamped(0, field_width),
    y: (event.y * scale).to_int_clamped(0, field_height),
  }

  is_on_map = 0.0 <= event.x <= event.width and 0.0 <= event.y <= event.height
  target = game.camp.tents.find_where(tent => is_on_map and are_within(snap_distance, tent, spot))
  @drag = Drag { ..held, target, tip: target.map(tent => game.camp.tents[tent]) else spot }
}

pub fn drop(event: PointerEvent) {
  if @drag?.pointer != event.id { return }
  follow(event)
  held = @drag.take() else return
  if held.target is some(target) and target != held.watcher {
    game.draw_arrow(held.watcher, target)
  }
}

pub fn cancel() { @drag = none }
