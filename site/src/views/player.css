.player { display: flex; gap: 0.25rem; align-items: center; padding: 0.2rem 0.5rem }
.muted { margin-right: 0.25rem; font-size: 0.82rem }

.pip {
  flex: 1;
  min-width: 0;
  height: 1.6rem;
  border-radius: 1rem;
  background: #222c4a88;
  color: var(--faint);
  font-size: 0.8rem;
  text-align: center;
  transition: background 0.25s, color 0.25s;
}

.pip:hover { color: var(--ink) }
.pip[aria-current] { background: var(--flashlight); color: var(--night); font-weight: 700 }
