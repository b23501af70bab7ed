@import "stet/look";

@palette { color: #f2c14e; gray: cool }

:root {
  --font-heading: "Iowan Old Style", "Palatino Linotype", Palatino, Georgia, serif;
  --gold: #f2c14e;
  --night: #100e1c;
  --glow: radial-gradient(ellipse at 48% 42%, #3b2f52, #1f1932 48%, var(--night) 85%);
  --hairline: rgb(255 255 255 / 0.1);
  --glass: rgb(255 255 255 / 0.05);
}

/* The frame */

.studio {
  display: grid;
  grid-template: auto minmax(0, 1fr) / minmax(0, 1fr);
  height: 100dvh;
  background: var(--night);
}

.studio > header {
  display: flex;
  align-items: center;
  gap: 0.5rem 2rem;
  padding: 0 1.25rem;
  border-bottom: 1px solid var(--hairline);
}

h1 { margin: 0; font-size: 1.3rem; font-weight: 500; white-space: nowrap }
h1 em { color: var(--gold) }

[role=tablist] { align-self: stretch; border: 0; box-shadow: none }
[role=tab] { height: auto; min-height: 3.2rem; font-size: 0.95rem }
[role=tabpanel] { margin: 0; padding: 0 }

.extras { display: flex; margin-inline-start: auto }

.help { width: min(46rem, 100vw - 2rem); max-width: none; background: #1f1932 }
.help h2 { margin: 0 }
.help-columns { display: flex; flex-wrap: wrap; align-items: start; gap: 1.5rem 2.5rem }
.help-columns > .steps { flex: 2 1 18rem; gap: 0.9rem }
.help-columns > .shortcuts { flex: 1 1 14rem; margin: 0 }

.bench { display: grid; grid-template: minmax(0, 1fr) / minmax(0, 1fr) 21.5rem; height: 100% }

/* The scene */

.scene {
  position: relative;
  display: flex;
  flex-direction: column;
  background: var(--glow);
}

.stage { position: relative; flex: 1; min-height: 0; touch-action: none; user-select: none; cursor: crosshair }
.stage.grabs { cursor: grab }
.stage.grabbed { cursor: grabbing }
.stage:focus-visible { outline: 1px solid rgb(242 193 78 / 0.5); outline-offset: -1px }
.stage canvas { position: absolute; inset: 0; width: 100%; height: 100% }

.scene footer { display: flex; align-items: center; justify-content: space-between; gap: 1rem; min-height: 3.2rem; padding: 0.3rem 1.25rem }
.scene footer p { margin: 0 }
.tally { flex: 0 0 12rem; color: var(--gold); font-variant-numeric: tabular-nums; text-align: end }

.toolbar {
  position: absolute;
  top: 1rem;
  display: flex;
  flex-direction: column;
  gap: 2px;
  padding: 4px;
  border: 1px solid var(--hairline);
  border-radius: 0.9rem;
  background: rgb(16 14 28 / 0.88);
}

.tools { left: 1rem }
.looks { right: 1rem }
.toolbar hr { margin: 3px 6px; border: 0; border-top: 1px solid var(--hairline) }

.toolbar button {
  display: grid;
  place-content: center;
  justify-items: center;
  gap: 0.15rem;
  width: 3.6rem;
  height: 3.2rem;
  padding: 0;
  border-radius: 0.65rem;
  font-size: 0.72rem;
}

.toolbar svg { width: 19px; height: 19px }
.toolbar button:hover:enabled { background: rgb(255 255 255 / 0.08) }
.toolbar button[aria-pressed=true]:enabled { background: rgb(242 193 78 / 0.16); color: var(--gold) }
.toolbar button:disabled { opacity: 0.35 }

/* The panel */

.panel {
  display: flex;
  flex-direction: column;
  gap: 1.15rem;
  padding: 1rem 1.25rem;
  overflow-y: auto;
  border-inline-start: 1px solid var(--hairline);
}

.panel fieldset { display: grid; gap: 0.6rem; min-width: 0; margin: 0; padding: 0; border: 0 }
.panel legend { width: 100%; margin-bottom: 0.55rem; padding: 0; font-weight: 600 }
.panel legend span { float: inline-end; color: var(--muted-foreground); font-weight: 400 }

.setting { display: flex; align-items: center; justify-content: space-between; gap: 0.75rem; font-weight: 400 }
.setting small { margin-inline-start: 0.3rem; color: var(--muted-foreground) }
.setting [type=range] { flex: 1; min-width: 0 }
.nib { width: 26px; height: 26px; stroke: rgb(255 255 255 / 0.4); stroke-width: 0.002 }

.solids, .patterns { display: grid; grid-auto-flow: column; grid-auto-columns: minmax(0, 1fr); gap: 0.35rem }
.earlier { display: grid; grid-template-columns: repeat(5, minmax(0, 1fr)); gap: 0.35rem }

.solids button, .patterns button, .earlier button {
  display: grid;
  justify-items: center;
  justify-content: center;
  gap: 0.2rem;
  padding: 0.45rem 0 0.3rem;
  border-radius: 0.6rem;
  color: var(--muted-foreground);
  font-size: 0.78rem;
}

.solids button:hover, .patterns button:hover, .earlier button:hover { background: var(--glass); color: var(--foreground) }
.solids button[aria-pressed=true] { background: rgb(242 193 78 / 0.1); box-shadow: inset 0 0 0 1px; color: var(--gold) }
.solids svg { width: 38px; height: 38px; fill: currentColor; stroke: currentColor; stroke-width: 0.05; stroke-linejoin: round }
.patterns canvas { width: 64px; height: 64px }
.earlier canvas { width: 52px; height: 52px }
.earlier button { align-content: start; font-size: 0.7rem; text-align: center; white-space: normal }

.swatches { display: grid; grid-template-columns: repeat(6, 1fr); gap: 0.45rem }

.swatches input {
  appearance: none;
  width: 100%;
  height: 1.75rem;
  margin: 0;
  border: 1px solid rgb(255 255 255 / 0.22);
  border-radius: 1rem;
  background-image: none;
  cursor: pointer;
}

.swatches input::before { content: none }
.swatches input:checked { box-shadow: 0 0 0 2px var(--night), 0 0 0 4px var(--foreground) }
.swatches input:focus-visible { outline-offset: 5px }

/* The strips */

.cutting-table { overflow-y: auto; background: var(--glow) }
.unwrapping { padding-top: 1rem }
#unwrapping { display: block; width: 100%; height: min(55dvh, 70vw) }
.unwrapping .setting { max-width: 22rem; margin: 0.25rem auto 0; padding-inline: 1rem }
.sheets { display: flex; flex-wrap: wrap; justify-content: center; gap: 1.5rem; padding: 1.5rem }
.paper { flex: 0 1 24rem; min-width: 0; padding: 1.2rem; background: white; box-shadow: 0 0.5rem 2rem rgb(0 0 0 / 0.5) }
.paper.sideways { flex-basis: 42rem }
.paper .preview { display: block; width: 100% }
.paper .printout { display: none }

.wait-notice {
  position: fixed;
  z-index: 1;
  top: 40%;
  left: calc(50% - 21.5rem / 2);
  translate: -50% -50%;
  margin: 0;
  padding: 0.7rem 1.4rem;
  border: 1px solid var(--hairline);
  border-radius: 2rem;
  background: var(--night);
  color: var(--gold);
  font-size: 1.1rem;
}

.panel form { display: grid; gap: 1.15rem }
.panel p { margin: 0 }
.panel form > button { width: 100%; height: 2.6rem }
.panel .segmented { display: flex; width: 100% }
.panel .segmented button { flex: 1 }
.setting [type=number] { flex: none; width: 6rem }
.panel form .setting small { display: block; margin: 0 }

.steps { display: grid; gap: 0.6rem; margin: 0; padding-inline-start: 1.3rem; color: var(--muted-foreground) }
.steps b { color: var(--foreground) }
.steps ::marker { color: var(--gold) }

/* Toasts keep clear of the panel, where they'd cover the earlier balls. */

@media (width > 820px) {
  .toasts { --toasts-inset: auto 22.5rem 3.2rem auto }
}

/* In a low window, the tools make two columns. */

@media screen and (height < 580px) and (width > 820px) {
  .tools { display: grid; grid-template-columns: auto auto }
  .tools hr { border: 0 }
  .toolbar button { height: 2.6rem }
}

/* On a phone, the tools and the panel go under the ball. */

@media screen and (width <= 820px) {
  .studio, .bench { display: block; height: auto }
  .studio { min-height: 100dvh }
  .studio > header { flex-wrap: wrap; gap: 0 1rem; padding: 0.6rem 0.5rem 0 1rem }
  h1 { flex-basis: 100% }
  [role=tab] { min-height: 2.6rem }

  .stage { flex: none; height: min(104vw, 75svh) }
  .toolbar { position: static; flex-direction: row; gap: 0; margin: 0.35rem 0.5rem 0 }
  .toolbar button { flex: 1; width: auto; min-width: 0; height: 3rem }
  .toolbar hr { display: none }
  .looks button { grid-auto-flow: column; align-items: center; gap: 0.3rem; height: 2.4rem }
  .scene footer { flex-direction: column-reverse; gap: 0.15rem; padding-block: 0.7rem; text-align: center }
  .tally { flex: none; text-align: center }

  .panel { border-top: 1px solid var(--hairline); border-inline-start: 0 }
  .swatches input { height: 2.4rem }
  .wait-notice { left: 50% }
}

/* A contrast theme replaces the page's colors, but the swatches and the paper have to keep theirs.
   What's chosen is marked in the theme's own. */

@media screen and (forced-colors: active) {
  .toolbar button[aria-pressed=true]:enabled, .solids button[aria-pressed=true] {
    background: Highlight;
    box-shadow: none;
    color: HighlightText;
    outline-color: CanvasText;
  }

  .swatches input { forced-color-adjust: none; border-color: CanvasText; outline-color: CanvasText }
  .swatches input:checked { box-shadow: 0 0 0 2px Canvas, 0 0 0 5px CanvasText }
  .swatches input:focus-visible { outline-offset: 6px }
  .paper { forced-color-adjust: none; outline: 1px solid CanvasText; box-shadow: none }
}

/* On paper there are only the sheets, at their true size. Every page is upright, since not all
   browsers will turn one, so a sideways sheet is turned to fit. */

@page { size: portrait; margin: 10mm }

@media print {
  .studio, .bench, .cutting-table, .sheets { display: block; height: auto; padding: 0; overflow: visible; background: none }
  .studio > header, .panel, .toasts, .confirm, .wait-notice, .unwrapping, .paper .preview { display: none }
  html, body { background: none }

  .paper { position: relative; width: var(--width); height: var(--height); margin: auto; padding: 0; box-shadow: none; contain: strict }
  .paper + .paper { break-before: page }
  .paper .printout { display: block; position: absolute; width: var(--width); max-width: none; height: var(--height) }
  .paper.sideways { width: var(--height); height: var(--width) }
  .paper.sideways .printout { transform: translateX(var(--height)) rotate(90deg); transform-origin: 0 0 }
}
