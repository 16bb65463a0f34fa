section { transition: border-color 0.3s }
section.failed { border-color: var(--extra) }

.eyebrow { display: flex; justify-content: space-between; gap: 0.5rem; color: var(--faded); font-size: 0.85rem }

/* A long title is cut short, since more lines would push a phone's Throw button off the screen. */
.eyebrow, .place { min-width: 0 }
.place { flex: 1; white-space: nowrap }

.place bdi {
  display: inline-block;
  max-width: max(6.5em, 100% - 7.5em);
  overflow: hidden;
  text-overflow: ellipsis;
  vertical-align: bottom;
}

.throws { display: flex; flex: none; align-items: center; gap: 0.4rem }

.throws i {
  width: 0.6rem;
  height: 0.6rem;
  border-radius: 50%;
  background: white;
  box-shadow: 0 0 8px 2px #6fd8ff;
}

.throws .spent { background: #ffffff26; box-shadow: none }

.goal { display: grid; grid-template-columns: minmax(0, 1fr) auto; align-items: end; gap: 0.5rem }
.goal button { gap: 0.3rem; padding-inline: 0.6rem; white-space: nowrap }

/* This has a line of its own, so that the longest name fits beside the button on a phone. */
.goal h2 small { display: block; line-height: 1 }

.chips { display: flex; grid-column: 1 / -1; gap: 0.3rem; margin: 0; padding: 0; list-style: none }

/* Each note is drawn as a small window, with the same badge that the block's windows have. */
.chips li {
  position: relative;
  display: grid;
  place-items: center;
  flex: 0 1 2.4rem;
  min-width: 0;
  height: 2.3rem;
  margin: 0;
  border: 2px solid transparent;
  border-radius: 6px;
  font-weight: 700;
}

.chips .held { color: #48220f; background: var(--lamp) }
.chips .missing { border: 2px dashed; --badge: "+" }
.chips .extra { border-color: currentColor; background: #ff8f8522; --badge: "−" }
.chips :not(.extra) + .extra { margin-left: 0.8rem }

.chips :not(.held)::after {
  content: var(--badge);
  position: absolute;
  top: -0.45rem;
  right: -0.35rem;
  width: 0.9rem;
  border-radius: 50%;
  color: var(--ink);
  background: var(--tone);
  font-size: 0.8rem;
  line-height: 0.9rem;
  text-align: center;
}

.extra { --tone: var(--extra); color: var(--tone) }
.missing { --tone: var(--missing); color: var(--tone) }

/* There's room for two lines, so that the scene doesn't move when this grows. */
.verdict { min-height: 2lh; margin: 0; font-size: 0.92rem; line-height: 1.3 }
.verdict b { display: inline-block; font-weight: 600; white-space: pre-wrap }
.flying .verdict { opacity: 0.35; transition: opacity 0.3s }

@media (prefers-reduced-motion: no-preference) {
  .goal h2, .chips { animation: arrive 0.6s ease-out }
}

@keyframes arrive {
  from { opacity: 0; translate: 1.5rem 0 }
}

@media (orientation: landscape) and (min-height: 760px) {
  .goal { row-gap: 0.9rem }
  .chips li { flex-basis: 2.8rem; height: 3.1rem; font-size: 1.2rem }
  .verdict { font-size: 1rem }
}
