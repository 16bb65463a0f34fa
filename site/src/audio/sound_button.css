button { width: 4.2rem; padding-inline: 0.5rem; gap: 0.25rem; justify-content: start }
.meter { display: flex; flex: 1; align-items: end; gap: 1px; height: 1.1rem }
.meter i { flex: 0 1 4px; border-radius: 1px; background: var(--lamp) }
