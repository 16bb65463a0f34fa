.segmented button { flex: 1 }

.advice { color: var(--hint); font-size: 0.95rem; line-height: 1.3 }
.advice:empty { position: absolute }
