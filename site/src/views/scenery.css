.grass { fill: none; stroke: #3c6b68; stroke-width: 1.3; stroke-linecap: round; opacity: 0.45 }
.shadow { fill: #050b14; opacity: 0.45 }

.trunk { fill: #3a2f35 }
.crown { fill: var(--leaves); stroke: #0a1a20; stroke-width: 0.5 }
.moonlit { fill: none; stroke: #8fd8c0; stroke-width: 0.6; stroke-linecap: round; opacity: 0.3 }
.shade-0 { --leaves: #1c5247 }
.shade-1 { --leaves: #1a4749 }
.shade-2 { --leaves: #245a45 }
.in-the-way .crown { fill: #7a3f45; stroke: var(--trouble); stroke-width: 1 }

.glow { opacity: 0; transition: opacity 0.25s }
.glow.lit { opacity: 1 }

.shading { stroke: #aab4f0; stroke-width: 2 }
.dusk { fill: #10122e; opacity: 0.75 }
.stripe { fill: #aab4f0; opacity: 0.5 }

.tent path { stroke-linejoin: round; transition: fill 0.25s }
.ropes { fill: none; stroke: #8894b5; opacity: 0.6 }
.front, .roof { stroke: hsl(var(--hue) 45% 72%); stroke-width: 1.5 }
.front { fill: hsl(var(--hue) 30% 48%) }
.roof { fill: hsl(var(--hue) 30% 36%) }
.door { fill: hsl(var(--hue) 28% 26%) }
.unknown { fill: var(--ink); font-size: 16px; font-weight: 700; text-anchor: middle }
.pennant { fill: var(--flashlight); stroke: var(--flashlight); stroke-width: 2 }

[data-blink="dark"] .front { fill: hsl(var(--hue) 30% 15%) }
[data-blink="dark"] .roof { fill: hsl(var(--hue) 30% 10%) }
[data-blink="dark"] .door { fill: #03050b }

[data-blink="lit"] .front { fill: #ffc94f; stroke: #fff0c2 }
[data-blink="lit"] .roof { fill: #ee9b30; stroke: #fff0c2 }
[data-blink="lit"] .door { fill: #fffbe8 }
