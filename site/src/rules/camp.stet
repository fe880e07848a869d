// The campsite's map, and who can see whom on it.
import ./geometry { Circle, Point }

// A tent is known by its position in the camp's list.
pub type Tent = Int

// The first tent is the one that blinks the message.
pub const sender = 0

// Deduction asks about the same views thousands of times, so they're worked out once.
pub type Camp {
  pub readonly tents: List<Point>,
  pub readonly trees: List<Circle>,
  pub readonly views: List<List<Tent>>,
}
  claim @views.size == @tents.size
  claim every view in @views { view.all_distinct(it => it) }
  claim every watcher, view in @views {
    every target: Tent {
      view.has(target) == is_in_view(@tents, @trees, watcher, target)
    }
  }

pub fn is_in_view(tents: [Point], trees: [Circle], watcher: Tent, target: Tent) -> Bool {
  0 <= watcher < tents.size
    and 0 <= target < tents.size
    and watcher != target
    and not trees.any(tree => tree.blocks(tents[watcher], tents[target]))
}

fn view_from(tents: [Point], trees: [Circle], watcher: Tent) -> List<Tent> {
  claim result.all_distinct(it => it)
  claim every target: Tent {
    result.has(target) == is_in_view(tents, trees, watcher, target)
  }

  List.filled_by(tents.size, tent => tent).filter(tent => is_in_view(tents, trees, watcher, tent))
}

pub fn Camp.new(tents: [Point], trees: [Circle]) -> Camp {
  claim result.tents == tents and result.trees == trees

  Camp { tents, trees, views: List.filled_by(tents.size, tent => view_from(tents, trees, tent)) }
}

pub fn Camp.tents_where(self, is_wanted: fn(Tent) -> Bool) -> List<Tent> {
  List.filled_by(@tents.size, tent => tent).filter(is_wanted)
}

pub fn Camp.has(self, tent: Tent) -> Bool { 0 <= tent < @tents.size }

pub fn Camp.can_see(self, watcher: Tent, target: Tent) -> Bool {
  claim result
    == (@has(watcher)
      and @has(target)
      and watcher != target
      and every tree in @trees { not tree.blocks(@tents[watcher], @tents[target]) })

  @has(watcher) and @views[watcher].has(target)
}

pub fn Camp.trees_between(self, a: Tent, b: Tent) -> List<Circle> {
  require @has(a) and @has(b)
  claim every tree: Circle {
    result.has(tree) == (@trees.has(tree) and tree.blocks(@tents[a], @tents[b]))
  }

  @trees.filter(tree => tree.blocks(@tents[a], @tents[b]))
}
