import ../rules/chart { Blink }
import ../speech/remark { Ring }

// One square of a chart. A clue sits on a tile, and the player's own blinks don't.
pub view Bulb(blink: Blink?, is_clue: Bool = false, ring: Ring? = none) {
  <span
    class="bulb"
    class.clue={is_clue}
    data-blink={blink?.name else "blank"}
    data-ring={ring?.name}
  ></span>
}
