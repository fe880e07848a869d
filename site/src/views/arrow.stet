import math { pi }
import ../playback
import ../rules/geometry { Point }

pub type Kind = copies | swaps | clashing | disputed | held | rejected

// An arrow starts and ends this far from the middle of a tent, or further if it's under the tent,
// where the name is.
const tent_gap = 44.0
const name_gap = 14.0

// An arrow stops this far from the middle of a cross that's in its way, if it can spare the length.
const cross_clearance = 14.0
const least_length = 24.0

// It's drawn along the x axis, and then turned to face its target. A spark is the target's light on
// its way to the watcher, so it runs against the arrow.
pub view Arrow(
  from: Point,
  to: Point,
  kind: Kind,
  ends_at_tent: Bool = true,
  ends_at_cross: Bool = false,
  has_spark: Bool = false,
  ...g,
) {
  (dx, dy) = (F64(to.x - from.x), F64(to.y - from.y))
  (length, angle) = ((dx * dx + dy * dy).sqrt(), dy.atan2(dx))
  tail = gap_toward(angle).round()
  tip = if ends_at_cross {
    max(length - cross_gap_toward(angle + pi) - cross_clearance, tail + least_length).round()
  } else {
    (length - (if ends_at_tent { gap_toward(angle + pi) } else { 0.0 })).round()
  }

  if tip < tail + 16.0 { return }

  <g
    class="arrow"
    data-kind={kind.name}
    transform="translate({from.x} {from.y}) rotate({(angle * 180.0 / pi).to_fixed(1)})"
    ...
  >
    <line x1={tail} x2={tip - 12.0}/>
    <path class="head" d="M{tip} 0l-19-9l4 9l-4 9z"/>
    if has_spark {
      <circle
        key={playback.beat}
        class="spark"
        cx={tail}
        r="7"
        style.--distance="{tip - tail}px"
        style.animation-duration="{playback.beat_ms}ms"
      />
    }
  </g>
}

fn gap_toward(angle: F64) -> F64 { tent_gap + name_gap * max(angle.sin(), 0.0) }

// How far a cross is from the middle of its tent. Any nearer, and those on two lines would overlap.
pub fn cross_gap_toward(angle: F64) -> F64 { gap_toward(angle) + 12.0 }
