.cross {
  position: absolute;
  display: grid;
  translate: -50% -50%;
  border-radius: 50%;
  background: var(--crossed);
  box-shadow: 0 0 0 1px var(--night);
  color: var(--night);
  pointer-events: none;
}

.cross :global(svg) { width: max(0.625rem, 2cqw); height: max(0.625rem, 2cqw); stroke-width: 3.5 }
