// The map: a drawing of the camp, with a button over each tent.
import ../game
import ../names { name_of }
import ../playback
import ../rules/camp { Tent, sender }
import ../rules/geometry { Point }
import ../rules/pitching { field_height, field_width }
import ../travel
import ./arrow { Arrow, Kind }
import ./cross { Cross }
import ./dragging
import ./mask { Mask }
import ./scenery { Glow, Meadow, Shading, TentShape, Tree }

pub view CampMap() {
  <div
    class="map"
    on.pointermove={dragging.follow(event)}
    on.pointerup={dragging.drop(event)}
    on.pointercancel={dragging.cancel()}
  >
    <svg viewBox="0 0 {field_width} {field_height}" role="img" aria-label="A map of the camp">
      <Meadow/>
      for tent in game.remark.shaded_tents {
        <Shading id="shading-{tent}" at={game.camp.tents[tent]}/>
      }
      if not game.is_solved { <Views/> }
      for i, tree in game.camp.trees key i {
        <Tree tree={tree} is_in_the_way={game.remark.trees.has(tree)}/>
      }
      for tent, at in game.camp.tents key tent {
        <Glow at={at} is_lit={playback.blinks[tent] == :lit}/>
      }
      for tent, at in game.camp.tents key tent {
        <TentShape tent={tent} at={at} blink={playback.blinks[tent]}/>
      }
      <Arrows/>
    </svg>
    for tent, at in game.camp.tents key tent { <TentButton tent={tent} at={at}/> }
    if not game.is_solved { <Crosses/> }
  </div>
}

// A dotted line joins each pair of tents that can see each other.
view Views() {
  for tent, from in game.camp.tents key tent {
    for other in game.camp.views[tent] if other > tent {
      to = game.camp.tents[other]
      <line
        class="view"
        class.chosen={game.selected == tent or game.selected == other}
        x1={from.x}
        y1={from.y}
        x2={to.x}
        y2={to.y}
      />
    }
  }
}

view Crosses() {
  for watcher, from in game.camp.tents key watcher {
    for target in game.camp.views[watcher] if game.board.is_crossed_off(watcher, target) {
      <Cross
        from={from}
        to={game.camp.tents[target]}
        aria-label="{name_of(watcher)} → {name_of(target)} is crossed off"
      />
    }
  }
}

view Arrows() {
  live tents = game.camp.tents

  for watcher, from in @tents key watcher {
    watch = game.board.watch_of(watcher) else continue
    kind = if game.board.clash_of(watcher) is not none {
      Kind.clashing
    } else if game.remark.disputed_watchers.has(watcher) {
      Kind.disputed
    } else if watch.habit == :swaps {
      Kind.swaps
    } else {
      Kind.copies
    }
    has_spark = playback.is_playing and playback.blinks[watch.target] == :lit
    <Arrow
      id="arrow-{watcher}"
      from={from}
      to={@tents[watch.target]}
      kind={kind}
      ends_at_cross={not game.is_solved and game.board.is_crossed_off(watch.target, watcher)}
      has_spark={has_spark}
    />
  }
  if game.remark.dashed_arrow is some((watcher, target)) {
    <Arrow
      from={@tents[watcher]}
      to={@tents[target]}
      kind={:rejected}
      ends_at_cross={game.board.is_crossed_off(target, watcher)}
    />
  }
  if dragging.drag is some(drag) {
    <Arrow
      from={@tents[drag.watcher]}
      to={drag.tip}
      kind={:held}
      ends_at_tent={drag.target is not none}
    />
  }
}

view TentButton(tent: Tent, at: Point) {
  <button
    class="plain tent-button"
    style.left="{F64(at.x) * 100.0 / F64(field_width)}%"
    style.top="{F64(at.y) * 100.0 / F64(field_height)}%"
    aria-label="{name_of(tent)}'s tent"
    aria-pressed={game.selected == tent}
    on.click={game.select(tent)}
    on.pointerdown={
      // This press takes the focus, which would open a camp whose number has been typed.
      travel.drop_typed_number()
      dragging.start(event, tent)
    }
    // Having this handler makes the button keep the pointer, even outside the map.
    on.pointermove={}
  >
    <span class="name-tag" class.sender={tent == sender}>
      {name_of(tent)}
      if game.board.notes.habits[tent] == :swaps { <Mask/> }
    </span>
  </button>
}
