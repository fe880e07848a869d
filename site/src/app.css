.page {
  --name-width: 4rem;
  --arrow-width: 7rem;

  display: grid;
  grid-template: auto 1fr / minmax(0, 1fr);
  min-height: 100dvh;

  /* The map shrinks in a low window, so that the counselor stays in sight below it. */
  max-width: clamp(61rem, (100dvh - 16.5rem) * 4 / 3 + 34.5rem, 92rem);
  margin: 0 auto;
  padding: 0.9rem 1.25rem 1.25rem;
  background: none;
}

header { display: flex; flex-wrap: wrap; gap: 0.5rem 1rem; align-items: center; margin-bottom: 0.75rem }
h1 { flex: 1; margin: 0; font-size: 1.6rem; white-space: nowrap }
.extras { display: flex; gap: 0.25rem }

main {
  display: grid;
  grid-template-columns: minmax(0, 1fr) 31rem;
  gap: 1rem;
}

.outdoors, .notebook { display: grid; gap: 0.75rem; grid-template: auto 1fr / minmax(0, 1fr) }
.scene { padding: 0; overflow: hidden }

/* A scrolled page that got shorter would drop under the pointer. So its height mustn't depend on
   what's picked or said. The lookout keeps its own room, in lookout.css, and the counselor has
   whatever is left below the map. */
.speech { min-height: 12rem; contain: size }

/* On a narrow screen it's one column, with the lookout near the map that it belongs to. */
@media (max-width: 60rem) {
  .page { max-width: 44rem; --arrow-width: 7.75rem }
  main { grid-template-columns: minmax(0, 1fr); gap: 0.75rem; align-content: start }
  .notebook { display: flex; flex-direction: column-reverse }
  .picker { order: 1; flex-basis: 100% }

  /* Here the counselor has a fixed height of her own, in counselor.css. */
  .speech { min-height: 0; contain: none }
}

@media (max-width: 30rem) {
  .page { --name-width: 3.5rem; --arrow-width: 3.9rem; padding: 0.6rem }
  h1 { font-size: min(1.3rem, 5.4vw) }
}
