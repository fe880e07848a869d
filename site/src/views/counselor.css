.counselor { display: flex; gap: 0.5rem 1rem; min-height: 7.5rem; max-height: 100% }

/* A speech that's too long for her room scrolls, and fades out to show that there's more. */
.words { flex: 1 1 18rem; margin-bottom: -0.75rem; padding-bottom: 0.75rem; overflow-y: auto; mask-image: linear-gradient(to top, transparent, #000 0.75rem) }
p { margin: 0.2rem 0 0; color: #cdd5ec }

.counselor[data-tone="trouble"] { border-color: #8a4a4c; background: #261a2c }
[data-tone="trouble"] h2 { color: var(--trouble) }

.buttons { display: flex; flex-direction: column; gap: 0.4rem }

.counselor[data-tone="triumph"] { border-color: #a8823a; background: linear-gradient(120deg, #33291f, var(--panel)) }
[data-tone="triumph"] h2 { color: var(--flashlight) }

.counselor[data-tone="hint"] { border-color: #3f7396; background: #12233b }
[data-tone="hint"] h2 { color: var(--chosen) }

/* In one column she's above the controls, which would move under a finger if she changed size. */
@media (max-width: 60rem) {
  .counselor { height: 10.5rem }
  .words { margin-bottom: 0 }
}

@media (max-width: 30rem) {
  .counselor { flex-direction: column; gap: 0; height: 17.25rem }
  .buttons { flex-direction: row-reverse; width: 100% }
}
