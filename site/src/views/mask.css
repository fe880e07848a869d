.mask { display: inline-flex; flex: none; color: var(--mischief) }
