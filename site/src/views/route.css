ol { display: grid; gap: 3px; margin: 0.5rem 0 0; padding: 0; list-style: none }
li { display: flex; flex-wrap: wrap; gap: 3px; align-items: center; margin: 0 }
.delay { width: 6rem; color: var(--faint); font-size: 0.82rem }

.stop {
  display: flex;
  gap: 0.3em;
  align-items: center;
  justify-content: center;
  min-width: 4.5rem;
  padding: 0.05rem 0.6rem;
  border-radius: 1rem;
  background: #04060d;
  font-weight: 600;
  transition: background 0.25s, color 0.25s;
}

.stop.lit { --mischief: #5b1d8f; background: var(--flashlight); color: var(--night); box-shadow: 0 0 10px #ffb93877 }
