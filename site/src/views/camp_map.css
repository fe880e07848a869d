.map {
  position: relative;
  overflow: hidden;
  container-type: inline-size;
  user-select: none;
}

svg { display: block; width: 100% }

.view { stroke: #9db8d6; stroke-width: 2.5; stroke-dasharray: 0.1 9; stroke-linecap: round; opacity: 0.6 }
.view.chosen { stroke: var(--chosen); stroke-width: 4; opacity: 1 }

.tent-button {
  position: absolute;
  width: 12.5cqw;
  height: 12.5cqw;
  min-height: 0;
  padding: 0;
  translate: -50% -50%;
  border-radius: 50%;
  background: none;
  cursor: grab;
  touch-action: none;
}

.tent-button:hover { box-shadow: 0 0 0 2px #8fd8ff55 }
.tent-button[aria-pressed="true"] { box-shadow: 0 0 0 2px var(--chosen) }

.name-tag {
  display: flex;
  gap: 0.25em;
  align-items: center;
  position: absolute;
  top: 74%;
  left: 50%;
  translate: -50% 0;
  padding: 0 0.5em;
  border-radius: 1em;
  background: #0b1020dd;
  color: var(--ink);
  font-size: clamp(0.68rem, 2.1cqw, 0.9rem);
  font-weight: 600;
  line-height: 1.45;
  white-space: nowrap;
}

.name-tag.sender { color: var(--flashlight) }
[aria-pressed="true"] .name-tag { --mischief: #5b1d8f; background: var(--chosen); color: var(--night) }
