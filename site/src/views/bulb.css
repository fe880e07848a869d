.bulb {
  display: grid;
  place-items: center;
  width: 100%;
  height: var(--row-height, 1.9rem);
  border-radius: 7px;
  background: #222c4a66;
  box-shadow: inset 0 0 0 1px #2f3b61;
}

.clue { background: #46537f; box-shadow: none }

.bulb::before {
  content: "";
  box-sizing: border-box;
  width: min(1.05rem, 3.8vw);
  aspect-ratio: 1;
  border-radius: 50%;
  scale: 0;
  transition: scale 0.2s;
  forced-color-adjust: none;
}

[data-blink="lit"]::before {
  scale: 1;
  background: radial-gradient(circle, #fffbe8 10%, var(--flashlight) 65%);
  box-shadow: 0 0 9px 1px #ffb938aa;
}

[data-blink="dark"]::before { scale: 1; border: 1.5px solid #8d9ac4; background: #04060d }

/* The blinks that the counselor is talking about get a ring and a sign. */
[data-ring] { position: relative; box-shadow: inset 0 0 0 2.5px var(--ring-color) }
[data-ring="same"] { --ring-color: var(--same); --sign: "=" }
[data-ring="opposite"] { --ring-color: var(--mischief); --sign: "≠" }
[data-ring="both"] { --ring-color: var(--ink) }
[data-ring="wrong"] { --ring-color: var(--trouble); --sign: "×" }
[data-ring="disputed"] { --ring-color: var(--flashlight); --sign: "?" }

[data-ring]::after {
  content: var(--sign);
  position: absolute;
  top: 0;
  right: 0;
  width: 0.8rem;
  border-radius: 0 6px;
  background: var(--ring-color);
  color: var(--night);
  font-size: 0.7rem;
  font-weight: 700;
  line-height: 0.8rem;
  text-align: center;
}
