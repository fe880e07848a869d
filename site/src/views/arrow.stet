import math { pi }
import ../rules/geometry { Point }

pub type Kind = copies | swaps | clashing | held | rejected

// An arrow starts and ends this far from the middle of a tent.
const tent_gap = 44.0

// It's drawn along the x axis, and then turned to face its target.
pub view Arrow(from: Point, to: Point, kind: Kind, ends_at_tent: Bool = true, ...g) {
  (dx, dy) = (F64(to.x - from.x), F64(to.y - from.y))
  length = (dx * dx + dy * dy).sqrt()
  degrees = dy.atan2(dx) * 180.0 / pi
  tip = (length - (if ends_at_tent { tent_gap } else { 0.0 })).round()
  if tip < tent_gap + 16.0 { return }

  <g
    class="arrow"
    data-kind={kind.name}
    transform="translate({from.x} {from.y}) rotate({degrees.to_fixed(1)})"
    ...
  >
    <line x1={tent_gap} x2={tip - 12.0}/>
    <path class="head" d="M{tip} 0l-19-9l4 9l-4 9z"/>
  </g>
}
