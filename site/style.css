@import "stet/look";

@palette { color: #f5b94e }

:root {
  --radius: 10px;
  --font-heading: "Iowan Old Style", "Palatino Linotype", Palatino, Georgia, serif;

  --lamp: #ffcf6e;
  --extra: #ff8f85;
  --missing: #7fe9cf;
  --ball: #d9fbff;
  --ink: #15142f;
  --paper: #f6eee2;
  --faded: #bcb6dc;

  background: var(--ink);
}

.panel {
  padding: clamp(0.6rem, 1.5vw, 1.1rem) clamp(0.8rem, 1.7vw, 1.25rem);
  border: 1px solid #ffffff1f;
  border-radius: 16px;
  background: #15142fe0;
  box-shadow: 0 10px 30px #0a091f55;
}
