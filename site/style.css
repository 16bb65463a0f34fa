@import "stet/look";

@palette { color: #f5b94e }

:root {
  --radius: 10px;
  --font-heading: "Iowan Old Style", "Palatino Linotype", Palatino, Georgia, serif;

  --lamp: #ffcf6e;
  --extra: #ff8f85;
  --missing: #7fe9cf;
  --ball: #d9fbff;
  --hint: #d5bcff;
  --ink: #15142f;
  --paper: #f6eee2;
  --faded: #bcb6dc;

  background: var(--ink);
}

/* The look's grays are replaced with the evening's purples. */
main.dark {
  --background: #15142f;
  --card: #201e44;
  --popover: #201e44;
  --secondary: #322f62;
  --muted: #2a2755;
  --accent: #3b3773;
  --border: #3b3773;
  --muted-foreground: #bcb6dc;
}

.panel {
  display: grid;
  gap: 0.5rem;
  padding: clamp(0.6rem, 1.5vw, 1.1rem) clamp(0.8rem, 1.7vw, 1.25rem);
  border: 1px solid #ffffff1f;
  border-radius: 16px;
  background: #15142ff5;
  box-shadow: 0 10px 30px #0a091f55;
}

/* At the foot of a smaller screen, a toast could cover Throw, or be covered by the notice that a best
   score wasn't saved. */
@media (max-width: 70rem) {
  .toasts { --toasts-inset: 0 0.6rem auto auto }
}

/* A player's title may be one long word. */
.ask, dialog { overflow-wrap: anywhere }

.panel p { margin: 0 }
.panel h2 { margin: 0; font: 600 1.5rem / 1.1 var(--font-heading) }
.panel h2 small { color: var(--faded); font: 1rem var(--font-sans); letter-spacing: 0 }

.buttons { display: flex; flex-wrap: wrap; gap: 0.5rem }
.buttons > * { flex: 1 1 40% }

@media (orientation: landscape) and (min-height: 760px) {
  .panel { gap: 0.8rem }
  .panel h2 { font-size: 2.2rem }
  .panel h2 small { display: block }
}
