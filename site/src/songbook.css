ol { display: grid; gap: 0.4rem; margin: 1rem 0; padding: 0; list-style: none }
li { margin: 0 }

li button {
  display: grid;
  grid-template-columns: 1fr auto;
  justify-items: start;
  gap: 0.1rem 1rem;
  width: 100%;
  padding: 0.6rem 0.9rem;
  border-radius: var(--radius);
  background: var(--muted);
  text-align: start;
}

li button:hover { background: var(--accent) }

b { font: 600 1.2rem var(--font-heading) }
small { grid-column: 1 / -1; color: var(--faded) }
.best { color: var(--lamp); font-size: 0.9rem }
