.page {
  --name-width: 4rem;
  --arrow-width: 5rem;
  max-width: 78rem;
  margin: 0 auto;
  padding: 0.9rem 1.25rem 1.25rem;
  background: none;
}

h1 { margin: 0 0 0.9rem; font-size: 1.6rem }

main {
  display: grid;
  grid-template-columns: minmax(0, 1fr) 31rem;
  gap: 1rem;
  align-items: start;
}

.outdoors, .notebook { display: grid; gap: 0.75rem; grid-template-columns: minmax(0, 1fr) }
.scene { padding: 0; overflow: hidden }
