// The drawings that the map is made of.
import ../rules/camp { Tent, sender }
import ../rules/chart { Blink }
import ../rules/geometry { Circle, Point }
import ../rules/pitching { field_height, field_width }

pub view Meadow() {
  <defs>
    <radialGradient id="meadow" r="0.75">
      <stop offset="0" stop-color="#1b3a45"/>
      <stop offset="1" stop-color="#0d1c2c"/>
    </radialGradient>
    <radialGradient id="glow">
      <stop offset="0" stop-color="#ffd873" stop-opacity="0.8"/>
      <stop offset="0.4" stop-color="#ffb938" stop-opacity="0.28"/>
      <stop offset="1" stop-color="#ffb938" stop-opacity="0"/>
    </radialGradient>
    <pattern id="grass" width="170" height="130" patternUnits="userSpaceOnUse">
      <path class="grass" d="M20 30l-3-7m6 7v-9m3 9l3-6M118 58l-3-6m6 6l1-8M66 112l-2-7m5 7l3-8"/>
    </pattern>
    <pattern
      id="hatching"
      width="12"
      height="12"
      patternUnits="userSpaceOnUse"
      patternTransform="rotate(45)"
    >
      <rect class="dusk" width="12" height="12"/>
      <rect class="stripe" width="4" height="12"/>
    </pattern>
  </defs>
  <rect width={field_width} height={field_height} fill="url(#meadow)"/>
  <rect width={field_width} height={field_height} fill="url(#grass)"/>
}

// The crown is drawn with a radius of 10, and scaled to just the circle that blocks views.
pub view Tree(tree: Circle, is_in_the_way: Bool) {
  <g
    class="tree shade-{(tree.center.x + tree.center.y) % 3}"
    class.in-the-way={is_in_the_way}
    transform="translate({tree.center.x} {tree.center.y}) scale({F64(tree.radius) / 10.0})"
  >
    <ellipse class="shadow" cx="1.5" cy="11.5" rx="7" ry="2"/>
    <path class="trunk" d="M-1 7h2l.5 5h-3z"/>
    <path
      class="crown"
      d="M0-9A4.6 4.6 0 0 1 7-5.6A4.6 4.6 0 0 1 8.8 2A4.6 4.6 0 0 1 3.9 8.1A4.6 4.6 0 0 1-3.9 8.1A4.6 4.6 0 0 1-8.8 2A4.6 4.6 0 0 1-7-5.6A4.6 4.6 0 0 1 0-9z"
    />
    <path
      class="moonlit"
      d="M-6.5-3a3 3 0 0 1 3.5-3.4M-1 1a2.8 2.8 0 0 1 4-2.5M-5 4.5a2 2 0 0 1 2.4-1.6"
    />
  </g>
}

pub view Glow(at: Point, is_lit: Bool) {
  <circle class="glow" class.lit={is_lit} cx={at.x} cy={at.y} r="105" fill="url(#glow)"/>
}

// The ground is dark already, so a shaded tent stands on stripes.
pub view Shading(at: Point, ...circle) {
  <circle class="shading" cx={at.x} cy={at.y} r="62" fill="url(#hatching)" .../>
}

pub view TentShape(tent: Tent, at: Point, blink: Blink?) {
  <g
    class="tent"
    id="tent-{tent}"
    data-blink={blink?.name else "blank"}
    style.--hue={(tent * 137 + 20) % 360}
    transform="translate({at.x} {at.y})"
  >
    <ellipse class="shadow" cy="19" rx="40" ry="7"/>
    <path class="ropes" d="M-9-24L-42 20M16-22L43 17"/>
    <path class="roof" d="M-9-24L16-22L36 15L15 19z"/>
    <path class="front" d="M-9-24L15 19H-33z"/>
    <path class="door" d="M-9-12Q-6 6 3 19H-21Q-12 6-9-12z"/>
    if blink is none { <text class="unknown" x="-9" y="16">"?"</text> }
    if tent == sender { <path class="pennant" d="M-9-24V-47l20 6l-20 6"/> }
  </g>
}
