@import "stet/look";

@palette { color: #ffb870; gray: cool }

:root {
  --font-heading: "Iowan Old Style", "Palatino Linotype", Palatino, Georgia, "Liberation Serif", serif;
  --font-size: 15px;
}

main {
  --night: #0c1222;
  --line: #26304b;
  --quiet: #a3b0cc;
  display: grid;
  grid-template: 100% / minmax(0, 1fr) 22.5rem;
  height: 100dvh;
  background: var(--night);
  color: #eef2fb;
}

.stage { position: relative; overflow: hidden }

#storm {
  position: absolute;
  width: 100%;
  height: 100%;
  cursor: grab;
  touch-action: none;
}

.panel { padding: 1.5rem; overflow-y: auto; border-left: 1px solid var(--line) }
