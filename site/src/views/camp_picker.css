nav { display: flex; flex-wrap: wrap; gap: 0.4rem 0.75rem; align-items: center; justify-content: space-between }

.segmented { background: var(--panel); box-shadow: inset 0 0 0 1px var(--edge) }
.segmented [aria-pressed="true"] { background: #3a4772; color: var(--ink) }

.stepper, label { display: flex; align-items: center }
label { gap: 0.4rem; color: var(--faint) }
input { width: 4rem; padding-inline: 0.25rem; border-color: #56628f; background: var(--panel); color: var(--ink); text-align: center }

@media (max-width: 30rem) {
  label span { display: none }
  input { width: 3.6rem }
}
