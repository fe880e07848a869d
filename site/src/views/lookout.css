/* A strip is a line of beat numbers above a row of squares. Change its sizes here, and the lookout's
   room and the notice's place will follow. `notice_height` in lookout.stet has to be kept in step. */
.study {
  --row-height: 1.75rem;
  --number-height: 1.125rem;
  --strip-gap: 3px;

  --strip-height: calc(var(--number-height) + var(--row-height));
  --digit-height: calc(var(--number-height) - 2px);

  /* The rest of the panel: its border, padding, heading and caption, and the gaps beside those.
     They measure up to 5.2rem, so measure again after changing one. */
  --frame-height: 5.5rem;

  /* That, the picked tent's strip, and a strip for each neighbor of the tent that has the most. */
  --room: calc(var(--frame-height) + var(--strip-height) + var(--most-in-view) * (var(--strip-gap) + var(--strip-height)));

  min-height: var(--room);
}

/* In one column the chart is below, and mustn't move, so the room never grows. On a small phone the
   heading takes two lines, and the frame measures 6.9rem. */
@media (max-width: 60rem) {
  .study { --frame-height: 7rem; display: grid; height: var(--room); overflow-y: auto }
}

.panel { display: grid; gap: var(--strip-gap); align-content: start; --cross-width: 2rem }

.prompt { display: flex; gap: 0.7rem; align-items: center; margin: 0.5rem 0; color: var(--faint) }
.prompt :global(svg) { flex: none; font-size: 1.4rem; color: var(--chosen) }

.legend { display: flex; flex-wrap: wrap; gap: 0.4rem 0.8rem; margin: 0; padding: 0.7rem 0 0; border-top: 1px solid var(--edge); list-style: none }
.legend li { display: grid; grid-template-columns: 1.75rem auto; gap: 0.4rem; align-items: center; margin: 0; color: var(--faint); font-size: 0.82rem }

header { display: flex; flex-wrap: wrap; gap: 0.3rem 1rem; justify-content: space-between; align-items: center; margin-bottom: 0.3rem }
label { color: var(--mischief) }
input { --primary: var(--mischief) }

/* The columns are the chart's, so the selected tent's row lines up with its row there. */
.strip {
  position: relative;
  display: grid;
  grid-template-columns: calc(var(--name-width) - 1.5px) repeat(8, minmax(0, 1fr)) calc(var(--arrow-width) - var(--cross-width) - 4.5px) var(--cross-width);
  gap: 3px;
  align-items: end;
}

.name { padding-left: 0.4rem; font-size: 0.875rem; font-weight: 600; line-height: var(--row-height) }
.own .name { color: var(--chosen) }
.caption { margin: 0; padding-left: 0.4rem; color: var(--faint); font-size: 0.78rem }

/* A phone's square has no room for a number as well as a blink and a sign, so it goes above. */
.blip { display: grid; justify-items: center }
.blip small { margin-top: calc(var(--number-height) - var(--digit-height)); color: var(--faint); font-size: 0.875rem; line-height: var(--digit-height) }
.blip:has(:global([data-ring])) small { color: var(--ink); font-weight: 700 }

button { height: var(--row-height); min-width: 0; min-height: 0; padding: 0 }
.watch, .trace { margin-left: 3px }
.trace { grid-column: span 2 }
.watch[aria-pressed="true"] { border-color: var(--same); background: var(--same); color: var(--night) }
.cross-off[aria-pressed="true"] { border-color: var(--crossed); background: var(--crossed); color: var(--night) }

.crossed-off .name { color: var(--faint); font-weight: 400 }
.crossed-off small { opacity: 0.8 }

/* A blink that the counselor points at isn't dimmed. */
.crossed-off :global(.bulb:not([data-ring])) { opacity: 0.6 }

/* It lies over a line of beat numbers or the caption, so it moves nothing and hides no square. */
.rejection {
  display: none;
  position: absolute;
  z-index: 1;
  grid-column: 1 / 10;
  inset-inline: 0;
  margin: 0;
  border-radius: 0.5rem;
  background: var(--trouble);
  color: var(--night);
  font-size: 0.8rem;
  font-weight: 700;
  line-height: var(--digit-height);
  text-align: center;
  white-space: nowrap;
}

/* It's at the top of the next strip, its own or the one before, and 100% is one strip's height. */
[data-line="next"] { top: calc(100% + var(--strip-gap)) }
[data-line="own"] { top: 0 }
[data-line="previous"] { bottom: calc(200% + var(--strip-gap) - var(--digit-height)) }
.caption + .strip [data-line="previous"] { bottom: calc(100% + var(--strip-gap)) }

@media (max-width: 60rem), (any-pointer: coarse) {
  /* The last strip has no next one, so the padding makes a line for its notice. */
  .panel { padding-block: 0.5rem calc(var(--number-height) + var(--strip-gap)) }
  .rejection { display: block }
  .strip:has(.rejection) .watch { border-color: var(--trouble); color: var(--trouble) }
}

/* Each button is as large as a fingertip, which mustn't be more than --strip-height. */
@media (max-width: 60rem) {
  .panel { --cross-width: 2.75rem }
  button { height: 2.75rem }
}

/* A phone's chart needs its width for squares to press, so the lookout has its own columns. */
@media (max-width: 30rem) {
  .strip { grid-template-columns: 2.5rem repeat(8, minmax(0, 1fr)) calc(2.75rem + 3px) 2.75rem; gap: 2px }
  .name, .caption { padding-left: 0 }
  .watch { font-size: 0.75rem }
  .roomy { display: none }
}
