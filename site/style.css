@import "stet/look";

@palette { color: #ffc44d; gray: cool }

/* It's always night here, whatever the device prefers. */
:root {
  color-scheme: dark;
  --font-heading: "Iowan Old Style", "Palatino Linotype", Palatino, Georgia, serif;
  --secondary: light-dark(#eef1fa, #222c4c);
  --radius: 10px;

  --night: #0b1020;
  --panel: #141b31;
  --edge: #2a3557;
  --ink: #e9edf9;
  --faint: #a3aecd;
  --flashlight: #ffcf5c;
  --chosen: #8fd8ff;
  --same: #7fe6b4;
  --mischief: #d9a6ff;
  --trouble: #ff8d7e;
  --crossed: #c9d1e8;
}

body {
  min-height: 100dvh;

  /* Otherwise the browser scrolls the page to follow a line of the counselor's that has moved. */
  overflow-anchor: none;
  color: var(--ink);
  background: radial-gradient(70rem 30rem at 25% -8rem, #1e2a55, transparent) no-repeat var(--night);
}

.panel {
  padding: 0.8rem 1rem;
  border: 1px solid var(--edge);
  border-radius: 14px;
  background: var(--panel);
}

.panel h2 {
  margin: 0;
  font-size: 1.15rem;
}

@media (max-width: 30rem) {
  .panel { padding-inline: 0.5rem }
}
