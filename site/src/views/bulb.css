.bulb {
  display: grid;
  place-items: center;
  width: 100%;
  height: var(--row-height, 1.9rem);
  border-radius: 7px;
  background: #222c4a66;
  box-shadow: inset 0 0 0 1px #2f3b61;
}

.clue { background: #46537f; box-shadow: none }

.bulb::before {
  content: "";
  box-sizing: border-box;
  width: 1.05rem;
  height: 1.05rem;
  border-radius: 50%;
  scale: 0;
  transition: scale 0.2s;
  forced-color-adjust: none;
}

[data-blink="lit"]::before {
  scale: 1;
  background: radial-gradient(circle, #fffbe8 10%, var(--flashlight) 65%);
  box-shadow: 0 0 9px 1px #ffb938aa;
}

[data-blink="dark"]::before { scale: 1; border: 1.5px solid #8d9ac4; background: #04060d }
