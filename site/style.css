@import "stet/look";

@palette { color: #f2c14e; gray: cool }

:root {
  --font-heading: "Iowan Old Style", "Palatino Linotype", Palatino, Georgia, serif;
  --gold: #f2c14e;
  --night: #100e1c;
  --hairline: rgb(255 255 255 / 0.1);
  --glass: rgb(255 255 255 / 0.05);
}

/* The frame */

.studio {
  display: grid;
  grid-template: auto minmax(0, 1fr) / minmax(0, 1fr);
  height: 100dvh;
  background: var(--night);
}

.studio > header {
  display: flex;
  align-items: center;
  gap: 0.5rem 2rem;
  padding: 0.5rem 1.25rem;
  border-bottom: 1px solid var(--hairline);
}

h1 { margin: 0; font-size: 1.3rem; font-weight: 500; white-space: nowrap }
h1 em { color: var(--gold) }

.bench { display: grid; grid-template: minmax(0, 1fr) / minmax(0, 1fr) 21.5rem; height: 100% }

/* The scene */

.scene {
  position: relative;
  display: flex;
  flex-direction: column;
  background: radial-gradient(ellipse at 48% 42%, #3b2f52, #1f1932 48%, var(--night) 85%);
}

.stage { position: relative; flex: 1; min-height: 0; touch-action: none; user-select: none; cursor: crosshair }
.stage canvas { position: absolute; inset: 0; width: 100%; height: 100% }
