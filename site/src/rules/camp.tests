fn circle(x: Int, y: Int, radius: Int) -> Circle { Circle { center: Point { x, y }, radius } }

fn pair_with(tree: Circle) -> Camp {
  Camp([Point { x: 100, y: 100 }, Point { x: 300, y: 100 }], [tree])
}

test "a tree blocks the view if it so much as touches the line" {
  expect not pair_with(circle(200, 100, 20)).can_see(0, 1)
  expect not pair_with(circle(200, 120, 20)).can_see(0, 1)
  expect pair_with(circle(200, 121, 20)).can_see(0, 1)
}

test "a tree behind either tent blocks nothing" {
  expect pair_with(circle(50, 100, 20)).can_see(0, 1)
  expect pair_with(circle(350, 100, 20)).can_see(0, 1)
}

test "a tent sees neither itself nor a tent that isn't there" {
  camp = pair_with(circle(900, 900, 20))
  expect camp.views == [[1], [0]] and not camp.can_see(2, 0) and not camp.can_see(0, -1)
}

test "a view is the same from both ends, and is blocked by the trees that are named" (
  a: Point,
  b: Point,
  trees: List<Circle>,
) {
  camp = Camp([a, b], trees)
  expect camp.can_see(0, 1) == camp.can_see(1, 0)
  expect camp.can_see(0, 1) == camp.trees_between(0, 1).is_empty()
}
