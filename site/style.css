@import "stet/look";

@palette { color: #f2b33d; gray: cool }

:root {
  --ground: #141d27;
  --panel: #1b2734;
  --rule: #2c3c4d;
  --ink: #f3ead6;
  --faint: #9fb0c0;
  --font-heading: "Iowan Old Style", "Palatino Linotype", Palatino, Georgia, serif;
}

body { background: var(--ground) }
main { color: var(--ink); background: var(--ground) }

/* The dock and its controls fill the window. */
.screen {
  position: relative;
  display: grid;
  grid-template: minmax(16rem, 1fr) auto / minmax(0, 1fr);
  min-height: 100dvh;
}

/* A canvas's own size follows its box, so it mustn't also set that box. */
.stage { position: relative }
canvas { position: absolute; inset: 0; width: 100%; height: 100% }

.screen > header {
  position: absolute;
  z-index: 1;
  inset: 0 0 auto;
  display: flex;
  align-items: center;
  justify-content: space-between;
  gap: 0.5rem;
  padding: 0.9rem 1.5rem;
}

h1 { margin: 0; font-size: 1.6rem; color: #fff; text-shadow: 0 1px 10px #0005 }
