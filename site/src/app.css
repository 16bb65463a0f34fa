/* A phone has one column. The scene is at the back, since its sky and ground spill under the rest. */
main {
  display: grid;
  grid-template: "header" auto "ask" auto "stage" auto "controls" auto "score" 1fr / minmax(0, 1fr);
  min-height: 100dvh;
  overflow: clip;
  color: var(--paper);
  background: none;
}

header, .ask, .controls, .score { z-index: 1; margin-inline: 0.6rem }

header {
  grid-area: header;
  display: flex;
  align-items: center;
  justify-content: space-between;
  gap: 0.5rem;
  padding-block: 0.3rem;
}

h1 { margin: 0; font-size: 1rem; font-weight: 600; line-height: 1.1 }

.ask { grid-area: ask }
.ask button { white-space: normal }
.controls { grid-area: controls; padding-top: 0.6rem }
.score { grid-area: score; padding-block: 0.6rem }
.stage {
  grid-area: stage;
  position: relative; 
  margin-inline: auto;

  /* This leaves room for the chord above and the Throw button below. */
  width: min(100%, max(17rem, (100dvh - 20.75rem) * 800 / 860));
}

@media (orientation: landscape) and (min-width: 640px) {
  main {
    --side: clamp(19rem, 30vw, 25rem);
    --scene: min(100dvh * 800 / 860, 100vw - var(--side) - 2rem);

    grid-template:
      "header stage" auto "ask stage" auto "controls stage" auto "score stage" 1fr
      / var(--side) var(--scene);
    justify-content: space-evenly;
  }

  header, .ask, .controls, .score { margin-inline: 0 }

  header { padding-block: clamp(0.3rem, 2.5dvh, 3rem) 0.7rem }
  h1 { font-size: clamp(1rem, 3.4dvh, 1.8rem) }

  .stage { position: sticky; bottom: 0; align-self: end; width: 100% }
}
