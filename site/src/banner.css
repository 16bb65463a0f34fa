.banner {
  position: absolute;
  inset: 1.5% 0 auto;
  display: grid;
  justify-items: center;
  pointer-events: none;
}

.cheer p {
  margin: 0;
  padding: 0.35em 1em;
  border-radius: 2em;
  color: #48220f;
  background: var(--lamp);
  box-shadow: 0 0 40px #ffb955aa;
  font: 600 clamp(1rem, 2.2vw, 1.5rem) var(--font-heading);
  animation: cheer 2.4s both;
}

@keyframes cheer {
  from, to { opacity: 0 }
  8%, 80% { opacity: 1 }
}

.retry { border-radius: 2em; color: var(--ink); background: var(--extra); pointer-events: auto }
