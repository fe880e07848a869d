// The algebra behind Circle.blocks.
part of geometry

// The squared distance from a center to the point that's `part` / `whole` of the way along a line,
// times `whole` squared. `length` is the line's squared length, and `start` is the squared distance
// from the center to the line's start.
spec fn gap(length: Int, along: Int, start: Int, part: Int, whole: Int) -> Int {
  part * part * length - 2 * part * whole * along + whole * whole * start
}

proof fn gap_is_least(length: Int, along: Int, start: Int, limit: Int, part: Int, whole: Int) {
  require 0 <= part <= whole and whole > 0 and length >= 0
  require gap(length, along, start, part, whole) <= limit * whole * whole
  claim if along <= 0 { start <= limit }
  claim if along >= length { length - 2 * along + start <= limit }
  claim length * start - along * along <= limit * length

  spec here = gap(length, along, start, part, whole)
  spec rest = whole - part
  spec slip = part * length - whole * along
  prove whole * whole > 0
  if along <= 0 {
    prove part * part * length >= 0 and part * whole * along <= 0
    prove whole * whole * start <= whole * whole * limit
  }

  if along >= length {
    prove here
      == whole * whole * (length - 2 * along + start)
        + rest * rest * length
        + 2 * rest * whole * (along - length)
    prove rest * rest * length >= 0 and rest * whole * (along - length) >= 0
    prove whole * whole * (length - 2 * along + start) <= whole * whole * limit
  }

  prove length * here == slip * slip + whole * whole * (length * start - along * along)
  prove length * here <= length * (limit * whole * whole)
  prove slip * slip >= 0
  prove whole * whole * (length * start - along * along) <= whole * whole * (limit * length)
}

proof fn held_point_is_reached(circle: Circle, from: Point, to: Point, part: Int, whole: Int) {
  require circle.holds(from, to, part, whole)
  claim circle.reaches(from, to)

  spec length = distance_squared(from, to)
  spec along = offset_along(from, to, circle.center)
  spec across = offset_across(from, to, circle.center)
  spec start = distance_squared(from, circle.center)
  prove across * across == length * start - along * along
  prove distance_squared(to, circle.center) == length - 2 * along + start
  gap_is_least(length, along, start, circle.radius * circle.radius, part, whole)
}

proof fn no_point_is_nearer(circle: Circle, from: Point, to: Point) {
  claim every part: Int {
    every whole: Int {
      if circle.holds(from, to, part, whole) { circle.reaches(from, to) }
    }
  }

  prove every part: Int {
    every whole: Int {
      if circle.holds(from, to, part, whole) { circle.reaches(from, to) }
    }
  } by {
    held_point_is_reached(circle, from, to, part, whole)
  }
}

proof fn nearest_point_is_held(circle: Circle, from: Point, to: Point) {
  claim if circle.reaches(from, to) {
    circle.holds(from, to, 0, 1)
      or circle.holds(from, to, 1, 1)
      or circle.holds(from, to, offset_along(from, to, circle.center), distance_squared(from, to))
  }

  spec length = distance_squared(from, to)
  spec along = offset_along(from, to, circle.center)
  spec across = offset_across(from, to, circle.center)
  spec run = to.x - from.x
  spec rise = to.y - from.y
  spec dx = along * run - length * (circle.center.x - from.x)
  spec dy = along * rise - length * (circle.center.y - from.y)
  prove dx == rise * across and dy == -run * across
  if along > 0 and along < length and circle.reaches(from, to) {
    scaled_offset_is_within(run, rise, across, length, circle.radius, dx, dy)
    held_if_near(circle, from, to, along, length, dx, dy)
  }
}

proof fn scaled_offset_is_within(
  run: Int,
  rise: Int,
  across: Int,
  length: Int,
  radius: Int,
  dx: Int,
  dy: Int,
) {
  require length == run * run + rise * rise and length > 0
  require dx == rise * across and dy == -run * across
  require across * across <= radius * radius * length
  claim dx * dx + dy * dy <= radius * radius * length * length

  prove dx * dx + dy * dy == length * (across * across)
  prove length * (across * across) <= length * (radius * radius * length)
}

proof fn held_if_near(
  circle: Circle,
  from: Point,
  to: Point,
  part: Int,
  whole: Int,
  dx: Int,
  dy: Int,
) {
  require dx == part * (to.x - from.x) - whole * (circle.center.x - from.x)
  require dy == part * (to.y - from.y) - whole * (circle.center.y - from.y)
  require 0 < part < whole and dx * dx + dy * dy <= circle.radius * circle.radius * whole * whole
  claim circle.holds(from, to, part, whole)
}
