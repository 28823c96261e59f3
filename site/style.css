@import "stet/look";

@palette { color: #ffb870; gray: cool }

:root {
  --font-heading: "Iowan Old Style", "Palatino Linotype", Palatino, Georgia, "Liberation Serif", serif;
  --font-size: 15px;
}

main {
  --night: #0c1222;
  --glass: rgb(12 18 34 / 0.74);
  --raised: #161f37;
  --line: #283350;
  --quiet: #a3b0cc;
  --amber: #ffb870;
  --background: var(--night);
  --secondary: #222d4b;
  --muted: #222d4b;
  --accent: #2e3b60;
  --border: var(--line);
  --muted-foreground: var(--quiet);
  display: grid;
  grid-template: 100% / minmax(0, 1fr) 22.5rem;
  height: 100dvh;
  background: var(--night);
  color: #eef2fb;
}

.dot {
  display: inline-block;
  flex: none;
  width: 0.5rem;
  height: 0.5rem;
  border-radius: 50%;
}

/* The picture, and what lies over it. */

.picture { position: relative; overflow: hidden; user-select: none }
.picture > * { position: absolute }

.gesture-area { inset: 0; cursor: grab; touch-action: none }
.gesture-area.locked { cursor: default }
#storm { display: block; width: 100%; height: 100%; outline-offset: -2px }

.loading {
  top: 30%;
  left: 50%;
  padding: 0.4rem 1.1rem;
  border-radius: 1.2rem;
  background: var(--glass);
  white-space: nowrap;
  translate: -50% 0;
  pointer-events: none;
}

.lock {
  right: 1.2rem;
  bottom: 4.7rem;
  color: #c9d4ec;
  font-size: 0.8rem;
  text-shadow: 0 0 4px var(--night), 0 0 2px var(--night), 0 0 1px var(--night);
  pointer-events: none;
}

.crosshair {
  --hair: linear-gradient(rgb(255 255 255 / 0.7) 0 0) center;
  inset: calc(50% - 7px);
  background: var(--hair) / 100% 1px no-repeat, var(--hair) / 1px 100% no-repeat;
  pointer-events: none;
}

.legend {
  inset: 1rem 0.5rem auto;
  display: flex;
  flex-wrap: wrap;
  justify-content: center;
  gap: 0 1.1rem;
  width: fit-content;
  margin: 0 auto;
  padding: 0.2rem 0.9rem;
  border-radius: 1rem;
  background: var(--glass);
  color: #c9d4ec;
  font-size: 0.85rem;
  pointer-events: none;
}

.legend li, .found li { display: flex; align-items: center; gap: 0.4rem; margin: 0 }
.rising { color: #ffa85c }
.sinking { color: #48e2cc }

.pin {
  position: absolute;
  width: auto;
  padding: 0.15rem 0.65rem;
  border: 1px solid rgb(255 255 255 / 0.3);
  border-radius: 1rem;
  background: var(--glass);
  font-size: 0.82rem;
  white-space: nowrap;
  cursor: zoom-in;
  translate: -50% -50%;
}

.pin:hover, .inset:hover { border-color: var(--amber); color: var(--amber) }

.inset {
  top: 1rem;
  right: 1rem;
  display: block;
  width: clamp(7.5rem, 24%, 16rem);
  padding: 0;
  overflow: hidden;
  border: 1px solid rgb(255 255 255 / 0.22);
  border-radius: 0.6rem;
  background: var(--glass);
  font-size: 0.82rem;
  text-align: center;
  cursor: zoom-out;
}

.inset canvas { display: block; width: 100%; height: auto; aspect-ratio: 26 / 15 }
.inset span { display: block; padding: 0.2rem }

.controls {
  inset: auto 1rem 1rem;
  display: flex;
  align-items: center;
  gap: 0.75rem;
  max-width: 50rem;
  margin-inline: auto;
  padding: 0.5rem 0.9rem 0.5rem 0.5rem;
  border: 1px solid var(--line);
  border-radius: 0.9rem;
  background: var(--glass);
  font-size: 0.85rem;
}

.controls .segmented { flex: none }
.zoom { display: flex; flex: 1; align-items: center; gap: 0.6rem; color: var(--quiet) }
.zoom input { flex: 1; width: 0; min-width: 0 }
.scale { flex: none; width: 90px }

.scale span {
  display: block;
  margin-inline: auto;
  border-bottom: 2px solid;
  font-size: 0.78rem;
  text-align: center;
  white-space: nowrap;
}

/* The panel. */

.panel {
  display: flex;
  flex-direction: column;
  gap: 1.25rem;
  padding: 1.5rem;
  overflow-y: auto;
  border-left: 1px solid var(--line);
}

.panel h1 { font-size: 1.8rem; font-weight: 500; letter-spacing: -0.01em }
.panel section { display: grid; gap: 0.7rem }
.lede { margin-top: -0.6rem; color: var(--quiet) }

main h2 {
  color: var(--quiet);
  font: 600 0.75rem var(--font-sans);
  letter-spacing: 0.08em;
  text-transform: uppercase;
}

.readings { display: grid; grid-template-columns: 1fr 1fr; gap: 0.4rem; margin: 0 }
.readings div { padding: 0.45rem 0.7rem; border-radius: 0.5rem; background: var(--raised) }
.readings dt { color: var(--quiet); font-size: 0.78rem; font-weight: 400 }
.readings dd { margin: 0; font-variant-numeric: tabular-nums; white-space: nowrap }

.found {
  display: flex;
  flex-wrap: wrap;
  align-content: start;
  gap: 0.1rem 1rem;
  min-height: 3.2rem;
  margin: 0;
  padding: 0;
}

.tally { display: grid; grid-template-columns: 1fr 1fr; gap: 0 1.5rem; margin: 0 }
.tally div { display: flex; align-items: baseline; justify-content: space-between }
.tally dt { color: var(--quiet); font-weight: 400 }
.tally dd { margin: 0; font-variant-numeric: tabular-nums }
.beside { display: flex; align-items: center; justify-content: space-between; gap: 0.5rem }
.beside p { margin: 0; line-height: 1.15 }
.beside .storm-name { color: var(--amber) }
.panel h1 + .beside { margin-top: -0.6rem }
.beside button { flex: none }

.tours { display: grid; grid-template-columns: repeat(3, 1fr); gap: 0.4rem }
.tours button { flex-direction: column; gap: 0.2rem; height: auto; padding-block: 0.7rem }
.tours svg { width: 1.5rem; height: 1.5rem }
.footnote { margin-top: auto; color: var(--quiet); font-size: 0.8rem }

/* Its line is kept free, so that nothing moves as a storm gets ready. */
#lacking { min-height: 1lh; margin-block: -0.4rem 0 }

.panel:focus { outline: none }
.panel.riding h1 { color: var(--quiet); font-size: 1.05rem }
.speck header { display: flex; align-items: baseline; justify-content: space-between }
.speck .origin { margin: -0.7rem 0 0; color: var(--quiet); font-size: 0.85rem }
.width { color: var(--amber); font-variant-numeric: tabular-nums }

.speck h2, .cutaway h2, .storm-settings h2 {
  color: inherit;
  font: 500 1.8rem var(--font-heading);
  letter-spacing: -0.01em;
  text-transform: none;
}

/* There's room for three lines, so that the buttons stay put as the news changes. */
.news { min-height: 3lh }
.actions { display: grid; grid-template-columns: 1fr 1fr; gap: 0.4rem }
.actions button:first-child { grid-column: span 2 }
.tries { display: grid; gap: 0.4rem; margin: 0; padding: 0; list-style: none }
.tries li { margin: 0; font-variant-numeric: tabular-nums; line-height: 1.3 }
.tries small { display: block; color: var(--quiet) }

/* The settings that make a storm. */

.storm-settings { width: min(26rem, 100vw - 2rem); background: var(--night); color: inherit }
.storm-settings h2 { font-size: 1.45rem }
.storm-settings fieldset { display: grid; grid-template-columns: repeat(3, 1fr); gap: 0.4rem }

.storm-settings label {
  display: flex;
  align-items: center;
  margin: 0;
  padding: 0.65rem 0.6rem;
  border: 1px solid var(--line);
  border-radius: 0.5rem;
  background: var(--raised);
  cursor: pointer;
}

.storm-settings label:has(:checked) { border-color: var(--amber) }

/* The record of stages, in the panel and beside the cut stone. */

.stages { margin: 0; padding: 0; list-style: none }
.stages li { margin: 0 }

.stage-row {
  display: grid;
  grid-template-columns: 1.6rem 1fr auto;
  gap: 0 0.6rem;
  align-items: center;
  width: 100%;
  padding-block: 0.2rem;
  font-variant-numeric: tabular-nums;
  line-height: 1.3;
  text-align: start;
}

.stage-row small { grid-column: 2 / -1; color: var(--quiet); font-size: 0.76rem }
.stage-row .amount { font-size: 0.85rem }
.stage-row:has(.gone) span { color: var(--quiet) }

.swatch {
  display: grid;
  grid-row: span 2;
  place-content: center;
  height: 1.6rem;
  border-radius: 50%;
  background: var(--ice);
  color: var(--night);
  font-size: 0.78rem;
}

.swatch-clear { color: #fff }
.swatch.gone { border: 1px dashed var(--quiet); background: none; color: var(--quiet) }

/* The cut stone. */

.cutaway {
  display: grid;
  grid-template: auto minmax(0, 1fr) auto / minmax(0, 1fr) 22.5rem;
  gap: 0.75rem 2rem;
  width: min(66rem, 100vw - 2rem);
  max-width: none;
  height: min(48rem, 100dvh - 2rem);
  max-height: none;
  background: radial-gradient(circle at 30% 50%, #17233f, var(--night) 60%) var(--night);
  color: inherit;
}

.cutaway > * { margin: 0 }
.cutaway header { display: grid; grid-area: auto / 1 / auto / -1; grid-template-columns: 1fr auto }
.cutaway header button { align-self: start }
.cutaway hgroup h2, .cutaway .origin { display: inline-block; margin-right: 1rem }
.cutaway hgroup p { color: var(--quiet) }

/* The stone gives way if the caption wouldn't fit under it. */
.cutaway figure {
  display: grid;
  grid-row: span 2;
  grid-template: minmax(0, max-content) auto / 100%;
  align-content: center;
  justify-items: center;
  gap: 0.5rem;
}

.cloth {
  width: min(100%, 33rem, 100dvh - 16rem);
  max-height: 100%;
  aspect-ratio: 1;
  container-type: size;
}

#face { display: block; width: 100cqmin; height: 100cqmin; margin: auto; cursor: crosshair }

/* These unseen words keep room for the ones that show. */
.room { visibility: hidden }

.cutaway .caption {
  grid-area: 2 / 1;
  max-width: 32rem;
  min-height: 3lh;
  margin: 0;
  color: inherit;
  text-align: center;
}

.caption small { display: block; color: var(--quiet) }
#route { flex: none; width: 100%; height: auto; aspect-ratio: 26 / 15; border-radius: 0.6rem }
.record { display: flex; flex-direction: column; gap: 0.6rem }
.record .stages { overflow-y: auto }
.record .stage-row { padding-inline: 0.5rem; border-radius: 0.5rem; outline-offset: -2px }
.record .stage-row[aria-pressed="true"] { background: rgb(255 184 112 / 0.17) }
.cutaway footer { display: grid; grid-template-columns: 1fr auto; gap: 0.5rem }
.prompt { grid-area: 1 / 1; align-content: center; margin: 0; font-size: 0.85rem; line-height: 1.2 }
.prompt:not(.room) { contain: size }
.cutaway footer small { display: block; color: var(--quiet); font-size: 0.8rem }
.cutaway:not(:has(.stage-row:focus-visible)) .keys { display: none }
.cutaway footer button { align-self: center }

@media (max-width: 50rem), (max-height: 34rem) {
  .cutaway {
    grid-template: none / minmax(0, 1fr);
    padding: 1rem 1rem 0;
    overflow-y: auto;
    scroll-padding-bottom: 5.5rem;
  }

  .cutaway figure { grid-row: auto }

  /* The button stays in view, however long the list is. */
  .cutaway footer {
    position: sticky;
    bottom: 0;
    margin-inline: -1rem;
    padding: 0.6rem 1rem;
    border-top: 1px solid var(--line);
    background: var(--night);
  }

  .cutaway hgroup h2 { font-size: 1.45rem }
  .record .stages { overflow-y: visible }
  .cloth { width: min(100%, 20rem, 60dvh) }
  #route { max-width: 26rem; margin-inline: auto }
}

@media (max-width: 50rem) and (orientation: portrait) {
  main { grid-template: minmax(0, 58fr) minmax(0, 42fr) / 100% }
  .panel { gap: 1rem; padding: 1rem; border-top: 1px solid var(--line); border-left: 0 }
  .panel h1 { font-size: 1.45rem }
  .panel.riding h1 { position: absolute; clip-path: inset(50%) }
  .news { min-height: 2lh }
}

@media (max-width: 27rem) {
  .storm-settings label { flex-direction: column; gap: 0.2rem; padding: 0.5rem 0 }
}

@media (max-width: 62rem) and (orientation: landscape) {
  main { grid-template-columns: minmax(0, 1fr) 19rem }
  .panel { padding: 1rem }
  .panel h1 { font-size: 1.45rem }
}

@media (max-width: 62rem) {
  .controls { inset: auto 0 0; gap: 0.4rem; padding: 0.3rem 0.5rem; border: 0; border-radius: 0 }
  .controls .segmented button { padding-inline: 0.4rem }
  .zoom span { display: none }
  .scale { position: absolute; right: 0.5rem; bottom: calc(100% + 0.2rem) }
  .scale span { text-shadow: 0 0 4px #000, 0 0 2px #000 }
  .picture .lock { inset: auto auto 3.3rem 0.6rem }
  .legend .air { display: none }
  .legend { top: 0.5rem; gap: 0 0.7rem; font-size: 0.75rem }
  .pin { padding: 0 0.45rem; font-size: 0.72rem }
  .inset { top: 0.5rem; right: 0.5rem }
}

/* A contrast theme replaces every color and drops every gradient, unless it's told not to. */
@media (forced-colors: active) {
  .crosshair, .dot, .swatch:not(.gone) { forced-color-adjust: none }

  /* The rim shows a white dot on a white page. */
  .dot, .swatch:not(.gone) { outline: 1px solid CanvasText }

  .record .stage-row[aria-pressed="true"] {
    --quiet: HighlightText;
    background: Highlight;
    color: HighlightText;
    outline-color: HighlightText;
    outline-offset: -4px;
  }
}
