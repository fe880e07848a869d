.panel { padding-block: 0.5rem 0.6rem }

table { display: table; width: 100%; table-layout: fixed; border-collapse: collapse }
tr, th, td { height: auto; border: 0; background: none }
th, td { padding: 1.5px; vertical-align: middle }
thead th { color: var(--faint); font-size: 0.8rem; text-align: center }

.name { width: var(--name-width); padding-left: 0.4rem; text-align: left }
.name button { display: flex; gap: 0.2em; align-items: center; justify-content: start; width: 100%; color: var(--ink); font-weight: 600; text-align: left }
.name .sender { color: var(--flashlight) }

tr.chosen { background: #8fd8ff1f }
tr.chosen .name button { color: var(--chosen) }

.square { display: block; width: 100%; padding: 0; border-radius: 7px; opacity: 1; cursor: pointer; touch-action: manipulation }
.square[aria-disabled="true"] { cursor: default }
.square:not([aria-disabled="true"]):hover { background: #8fd8ff33 }

.toolbar { display: grid; grid-template-columns: auto minmax(0, 1fr); gap: 0.5rem 0.25rem; margin-top: 0.5rem }
.tools, .last-arrows { --gap: 0.25rem; flex-wrap: nowrap }
.toolbar button { flex: none }
.tools .primary:disabled { background: var(--secondary); color: var(--faint) }

/* Two lines of it are no taller than the buttons, so nothing moves when it appears. */
.refusal { margin: 0 0 0 0.4rem; color: var(--trouble); font-size: 0.8rem; font-weight: 600; line-height: 0.95rem }
.last-arrows .refusal { display: none }

.watches { width: var(--arrow-width); padding-left: 0.5rem; text-align: left }
td.watches { color: var(--same) }
td.clashing { color: var(--trouble); text-decoration: underline wavy }

.tally { display: flex; flex-wrap: wrap; gap: 0 1rem; justify-content: space-between; margin: 0 0 0.3rem; padding: 0.1rem 0.4rem 0.4rem; border-bottom: 1px solid var(--edge); font-size: 0.82rem }
.tally div { display: flex; gap: 0.4em }
dt { color: var(--faint); font-size: inherit }
dd { margin: 0; font-weight: 600; font-variant-numeric: tabular-nums }

thead th.now { color: var(--flashlight) }
td { transition: background 0.25s, opacity 0.4s }
td.now { background: #ffcf5c44 }
.waiting td { opacity: 0.2 }

/* One row has no room for finger-sized buttons and a refusal, so Draw last arrows has its own. */
@media (max-width: 60rem), (any-pointer: coarse) {
  .toolbar { grid-template-columns: minmax(0, 1fr) }
  .last-arrows button { height: 2.75rem }
  .last-arrows .refusal { display: block }
}

@media (max-width: 30rem) {
  .tally { gap: 0 0.4rem; padding-inline: 0.2rem; font-size: 0.74rem }
  .tools { --gap: 0px }
  .tools .primary { padding-inline: 0.5rem }
}

/* The smallest phones have to make more room for a refusal. */
@media (max-width: 24rem) {
  .tools .primary :global(svg) { display: none }
  .tools .icon { width: 2.25rem; min-width: 0 }
}
