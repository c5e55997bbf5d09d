@import "stet/look";

@palette { color: #e8b04a; gray: warm }

:root {
  --font-heading: "Iowan Old Style", "Palatino Linotype", Palatino, Georgia, "Liberation Serif", serif;
  --stage-shape: calc(900 / 760);
}

/* The stage is as large as the window's height allows, with the controls beside it. */
.studio {
  display: grid;
  grid-template:
    "stage ." 1fr
    "stage header" auto
    "stage panel" auto
    "stage ." 1fr
    / minmax(0, calc((100dvh - 2rem) * var(--stage-shape))) 21.5rem;
  justify-content: center;
  column-gap: 1.5rem;
  min-height: 100dvh;
  padding: 1rem 1.25rem;
  background: radial-gradient(ellipse at 36% 35%, #3a2f29, #1c1613 75%);
}

.studio > header { grid-area: header; margin-bottom: 0.9rem }
.studio h1 { font-size: 1.9rem; font-weight: 500; color: #f3e7cd }

.stage { grid-area: stage; align-self: start; position: sticky; top: 1rem; display: grid; align-content: center; height: calc(100dvh - 2rem) }
.stage canvas { display: block; width: 100% }
.stage .paintable { cursor: crosshair; touch-action: none }

.panel { grid-area: panel; display: flex; flex-direction: column; gap: 0.7rem; min-width: 0 }
.edits { display: flex; gap: 0.15rem }

.actions { display: grid; grid-auto-flow: column; grid-auto-columns: 1fr; gap: 0.6rem }
.main-step { height: 2.9rem; margin-top: 0.2rem; font-size: 1.05rem; font-weight: 600 }

@media (max-width: 820px) {
  .studio { grid-template: "header" auto "stage" auto "panel" 1fr / minmax(0, 1fr); padding: 0.75rem }
  .panel { justify-self: center; width: min(100%, 26rem) }
  .stage { position: static; height: auto; margin: 0 -0.5rem 0.75rem }
}
