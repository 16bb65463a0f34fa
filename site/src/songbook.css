ol { display: grid; gap: 0.4rem; margin: 1rem 0; padding: 0; list-style: none }
li { margin: 0; border-radius: var(--radius); background: var(--muted) }
li.open { box-shadow: 0 0 0 1px var(--lamp) }

.song {
  display: grid;
  grid-template-columns: 1fr auto;
  align-items: baseline;
  justify-items: start;
  gap: 0.1rem 1rem;
  width: 100%;
  padding: 0.6rem 0.9rem;
  border-radius: var(--radius);
  text-align: start;
}

.song:hover { background: var(--accent) }

.title { display: flex; flex-wrap: wrap; align-items: baseline; gap: 0 0.6rem }
b { font: 600 1.2rem var(--font-heading) }
small { grid-column: 1 / -1; color: var(--faded) }
.now { color: var(--faded); font-size: 0.8rem }
.best { color: var(--lamp); font-size: 0.9rem }

.kept { display: flex; flex-wrap: wrap; align-items: center; gap: 0.3rem; padding: 0 0.9rem 0.6rem }
.place { font-size: 0.85rem }
.actions { display: flex; flex-wrap: wrap; justify-content: end; gap: 0.4rem; margin-inline-start: auto }
.actions button { background: var(--accent) }
.actions button:hover { filter: brightness(1.2) }
