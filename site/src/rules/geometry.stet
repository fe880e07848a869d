// Points, circles and straight lines. It's all in whole numbers, so rounding never decides whether
// a view is clear.
part geometry_proofs

pub type Coordinate = Int where 0 <= it <= 1000
pub data Point { x: Coordinate, y: Coordinate }
pub data Circle { center: Point, radius: Coordinate }

pub fn distance_squared(a: Point, b: Point) -> Int {
  (b.x - a.x) * (b.x - a.x) + (b.y - a.y) * (b.y - a.y)
}

pub fn are_within(reach: Coordinate, a: Point, b: Point) -> Bool {
  distance_squared(a, b) <= reach * reach
}

// This is zero if `point` is in line with `from` and `to`, and its sign tells the two sides apart.
fn offset_across(from: Point, to: Point, point: Point) -> Int {
  (to.x - from.x) * (point.y - from.y) - (to.y - from.y) * (point.x - from.x)
}

// This is zero if `point` is level with `from`, and the line's length squared if it's level with
// `to`.
fn offset_along(from: Point, to: Point, point: Point) -> Int {
  (to.x - from.x) * (point.x - from.x) + (to.y - from.y) * (point.y - from.y)
}

// Whether the circle holds the point that's `part` / `whole` of the way from `from` to `to`.
pub spec fn Circle.holds(self, from: Point, to: Point, part: Int, whole: Int) -> Bool {
  dx = part * (to.x - from.x) - whole * (@center.x - from.x)
  dy = part * (to.y - from.y) - whole * (@center.y - from.y)
  0 <= part <= whole and whole > 0 and dx * dx + dy * dy <= @radius * @radius * whole * whole
}

// Whether the straight line between two points touches the circle.
pub fn Circle.blocks(self, from: Point, to: Point) -> Bool {
  claim result == any part: Int {
    any whole: Int { @holds(from, to, part, whole) }
  }

  proof nearest_point_is_held(self, from, to)
  proof no_point_is_nearer(self, from, to)

  @reaches(from, to)
}

// The line's nearest point to the center is one of its ends, or else is level with the center.
fn Circle.reaches(self, from: Point, to: Point) -> Bool {
  along = offset_along(from, to, @center)
  length_squared = distance_squared(from, to)
  if along <= 0 { return are_within(@radius, from, @center) }
  if along >= length_squared { return are_within(@radius, to, @center) }
  across = offset_across(from, to, @center)
  across * across <= @radius * @radius * length_squared
}
