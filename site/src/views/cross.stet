import icons { Icon }
import ../rules/geometry { Point }
import ../rules/pitching { field_height, field_width }
import ./arrow { cross_gap_toward }

// A cross at the watcher's end of a line. It's over the drawing, so that a name can't hide it.
pub view Cross(from: Point, to: Point, ...span) {
  angle = F64(to.y - from.y).atan2(F64(to.x - from.x))
  gap = cross_gap_toward(angle)

  <span
    class="cross"
    role="img"
    style.left="{(F64(from.x) + gap * angle.cos()) * 100.0 / F64(field_width)}%"
    style.top="{(F64(from.y) + gap * angle.sin()) * 100.0 / F64(field_height)}%"
    ...
  >
    <Icon name={icons.x}/>
  </span>
}
