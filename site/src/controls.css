.advice { color: var(--hint); font-size: 0.95rem; line-height: 1.3 }
.advice:empty { position: absolute }

.segmented { align-items: center }
.segmented span { flex: none; padding-inline: 0.5rem 0.2rem; color: var(--faded); font-size: 0.85rem }
.segmented button { flex: 1; min-width: 0; padding-inline: 0 }

.coaching { color: var(--faded); font-size: 0.9rem; line-height: 1.3 }
.for-touch { display: none }

@media (pointer: coarse) {
  .for-mouse { display: none }
  .for-touch { display: inline }
}
