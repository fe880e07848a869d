// The algebra behind Circle.blocks.
part of geometry

// The squared distance from a center to the point that's `part` / `whole` of the way along a line,
// times `whole` squared. `length` is the line's squared length, and `start` is the squared distance
// from the center to the line's start.
spec fn gap(length: Int, along: Int, start: Int, part: Int, whole: Int) -> Int {
  part * part * length - 2 * part * whole * along + whole * whole * start
}

proof fn gap_is_least(length: Int, along: Int, start: Int, limit: Int, part: Int, whole: Int) {
  require 0 <= part <= whole and whole > 0 and length >= 0
  require gap(length, along, start, part, whole) <= limit * whole * whole
  claim if along <= 0 { start <= limit }
  claim if along >= length { length - 2 * along + start <= limit }
  claim length * start - along * along <= limit * length

  spec here = gap(length, along, start, part, whole)
  spec slip = part * length - whole * along
  prove whole * whole > 0

  // The gap is a square plus a part that's the same all along the line, so it's least where the
  // square is zero.
  prove length * here == slip * slip + whole * whole * (length * start - along * along)
  prove slip * slip >= 0
}

proof fn held_point_is_reached(circle: Circle, from: Point, to: Point, part: Int, whole: Int) {
  require circle.holds(from, to, part, whole)
  claim circle.reaches(from, to)

  spec length = distance_squared(from, to)
  spec along = offset_along(from, to, circle.center)
  spec start = distance_squared(from, circle.center)
  gap_is_least(length, along, start, circle.radius * circle.radius, part, whole)
}

// If the circle holds any point of the line, it holds the one that `reaches` looks at.
proof fn no_point_is_nearer(circle: Circle, from: Point, to: Point) {
  claim every part: Int {
    every whole: Int {
      if circle.holds(from, to, part, whole) { circle.reaches(from, to) }
    }
  }

  prove every part: Int {
    every whole: Int {
      if circle.holds(from, to, part, whole) { circle.reaches(from, to) }
    }
  } by {
    held_point_is_reached(circle, from, to, part, whole)
  }
}

// And the point that `reaches` looks at really is on the line.
proof fn nearest_point_is_held(circle: Circle, from: Point, to: Point) {
  claim if circle.reaches(from, to) {
    circle.holds(from, to, 0, 1)
      or circle.holds(from, to, 1, 1)
      or circle.holds(from, to, offset_along(from, to, circle.center), distance_squared(from, to))
  }

  spec length = distance_squared(from, to)
  spec along = offset_along(from, to, circle.center)
  spec across = offset_across(from, to, circle.center)
  spec run = to.x - from.x
  spec rise = to.y - from.y
  spec dx = along * run - length * (circle.center.x - from.x)
  spec dy = along * rise - length * (circle.center.y - from.y)
  if along > 0 and along < length and circle.reaches(from, to) {
    scaled_offset_is_within(run, rise, across, length, circle.radius, dx, dy)
    held_if_near(circle, from, to, along, length, dx, dy)
  }
}

proof fn scaled_offset_is_within(
  run: Int,
  rise: Int,
  across: Int,
  length: Int,
  radius: Int,
  dx: Int,
  dy: Int,
) {
  require length == run * run + rise * rise and length > 0
  require dx == rise * across and dy == -run * across
  require across * across <= radius * radius * length
  claim dx * dx + dy * dy <= radius * radius * length * length
}

proof fn held_if_near(
  circle: Circle,
  from: Point,
  to: Point,
  part: Int,
  whole: Int,
  dx: Int,
  dy: Int,
) {
  require dx == part * (to.x - from.x) - whole * (circle.center.x - from.x)
  require dy == part * (to.y - from.y) - whole * (circle.center.y - from.y)
  require 0 < part < whole and dx * dx + dy * dy <= circle.radius * circle.radius * whole * whole
  claim circle.holds(from, to, part, whole)
}
