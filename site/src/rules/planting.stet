// Plants trees so that they hide the views that would spoil the puzzle, and few of the others.
import random { Rng }
import ./camp { Camp, Tent }
import ./geometry { Circle, Point, are_within, distance_squared }
import ./level { Level }
import ./night { Night }
import ./pitching { field_height, field_width, is_lane }

// A tree either covers a line or misses it by at least this much, so that the map is never a close
// call.
const doubt = 9

const tent_room = 46
const spots_tried = 60
const extra_spots = 160

// A decoy is a view that nobody uses. It gives the player something to rule out.
type Purpose = arrow | decoy | hidden
data Line { from: Point, to: Point, purpose: Purpose }

type Plot { tents: List<Point>, lines: List<Line>, trees: List<Circle> = [] }

pub fn plant_trees(edit rng: Rng, level: Level, tents: [Point], night: Night) -> Camp? {
  var plot = Plot { tents, lines: lines_between(level, tents, night) }
  for line in plot.lines.filter(it => it.purpose == :hidden) {
    if plot.trees.any(tree => covers(tree, line)) { continue }
    spots = List.filled_by(spots_tried, _ => tree_on(edit rng, line))
    fitting = spots.filter(tree => covers(tree, line) and plot.has_room_for(tree))
    plot.trees.push(try fitting.min_by(tree => plot.decoys_lost_to(tree)))
  }

  // The rest of the wood stands where it changes no view.
  for _ in 0..extra_spots {
    tree = tree_at(edit rng, rng.below(field_width), rng.below(field_height))
    if plot.has_room_for(tree) and plot.decoys_lost_to(tree) == 0 { plot.trees.push(tree) }
  }

  Camp(tents, plot.trees.sorted_by(tree => tree.center.y))
}

// The shortest come first, since they have the least room for a tree.
fn lines_between(level: Level, tents: [Point], night: Night) -> List<Line> {
  var lines = List<Line>()
  for b in 0..tents.size {
    for a in 0..b {
      lines.push(Line {
        from: tents[a],
        to: tents[b],
        purpose: purpose_of(level, tents, night, a, b),
      })
    }
  }

  lines.sorted_by(line => distance_squared(line.from, line.to))
}

// All the tents that are equally far from the sender blink alike, or exactly opposite. So no chart
// could say which of them is being watched, unless trees hide all but one.
fn purpose_of(level: Level, tents: [Point], night: Night, a: Tent, b: Tent) -> Purpose {
  (first, second) = (night.campers[a], night.campers[b])
  if first.watch?.target == b or second.watch?.target == a { return :arrow }
  is_look_alike = (first.hops - second.hops).abs() == 1
  if is_look_alike or not is_lane(level, tents, a, b) { :hidden } else { :decoy }
}

fn tree_on(edit rng: Rng, line: Line) -> Circle {
  percent = 15 + rng.below(70)
  x = line.from.x + (line.to.x - line.from.x) * percent / 100 + rng.below(31) - 15
  y = line.from.y + (line.to.y - line.from.y) * percent / 100 + rng.below(31) - 15
  tree_at(edit rng, x, y)
}

fn tree_at(edit rng: Rng, x: Int, y: Int) -> Circle {
  Circle { center: Point { x, y }, radius: 18 + rng.below(16) }
}

fn covers(tree: Circle, line: Line) -> Bool {
  Circle { ..tree, radius: tree.radius - doubt }.blocks(line.from, line.to)
}

fn misses(tree: Circle, line: Line) -> Bool {
  not Circle { ..tree, radius: tree.radius + doubt }.blocks(line.from, line.to)
}

fn Plot.has_room_for(self, tree: Circle) -> Bool {
  not @tents.any(tent => are_within(tree.radius + tent_room, tent, tree.center))
    and not @trees.any(
      other => are_within(tree.radius + other.radius - 12, other.center, tree.center)
    )
    and @lines.all(line => match line.purpose {
      :arrow => misses(tree, line)
      :decoy => misses(tree, line) or covers(tree, line)
      :hidden => true
    })
}

fn Plot.decoys_lost_to(self, tree: Circle) -> Int {
  @lines.count(line => {
    line.purpose == :decoy and covers(tree, line) and not @trees.any(other => covers(other, line))
  })
}
