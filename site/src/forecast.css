.forecast { margin: 0; color: var(--ball); font-size: 0.95rem; line-height: 1.3 }
.matches { color: var(--lamp); font-weight: 600 }
