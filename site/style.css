@import "stet/look";

@palette { color: #e8b04a; gray: warm }

:root {
  --font-heading: "Iowan Old Style", "Palatino Linotype", Palatino, Georgia, "Liberation Serif", serif;
  --stage-shape: calc(900 / 760);
}

/* The stage is as large as the window's height allows, with the controls beside it. */
.studio {
  --wall: #1f1815;
  display: grid;
  grid-template:
    "stage ." 1fr
    "stage title" auto
    "stage panel" auto
    "stage ." 1fr
    / minmax(0, calc((100dvh - 2rem) * var(--stage-shape))) 21.5rem;
  justify-content: center;
  column-gap: 1.5rem;
  min-height: 100dvh;
  padding: 1rem 1.25rem;
  background: var(--wall) radial-gradient(ellipse at 36% 35%, #ffe6c824, #ffe6c800 75%);
  transition: background-color 0.6s;
}

.studio.light { --border: #d8ccb8; --wall: #ebe3d6 }

.studio > header { grid-area: title; display: flex; align-items: center; justify-content: space-between }
h1 { margin: 0 0 0.3rem; font-size: 2rem; font-weight: 500 }

.stage {
  grid-area: stage;
  position: sticky;
  top: 1rem;
  display: grid;
  align-content: center;
  align-self: start;
  height: calc(100dvh - 2rem);
}

.stage canvas { display: block; width: 100%; border-radius: 0.6rem; user-select: none }
.stage .paintable { cursor: crosshair; touch-action: none }

.panel { grid-area: panel; display: flex; flex-direction: column; gap: 0.7rem; min-width: 0 }
.along .panel { min-height: min(100dvh - 5rem, 40rem) }
.panel > p { margin: 0 }

/* An alert takes the introduction's room, so that the controls below still fit a small laptop. */
.alert + .introduction { display: none }

.edits { display: flex; gap: 0.15rem }
.main-steps { display: flex; gap: 0.6rem; margin-top: 0.2rem }
.main-steps button { flex: 1; height: 2.9rem; padding-inline: 0.4rem; font-size: 1.05rem; font-weight: 600 }
.main-steps button:not(.primary) { border: 1px solid #8886; background: #fff2 }
.main-steps button:not(.primary):hover { background: #fff4 }

@media (max-width: 640px), (max-aspect-ratio: 9 / 10) {
  .studio {
    grid-template: "title" auto "stage" auto "panel" 1fr / minmax(0, 1fr);
    padding: 0.3rem 0.75rem 0;
  }

  h1 { font-size: 1.6rem }
  .stage { position: static; height: auto; margin: 0 -0.5rem 0.4rem }
  .panel { justify-self: center; gap: 0.4rem; width: min(100%, 26rem) }
  .along .panel { min-height: auto }

  /* The loupe goes just below the loom, and the introduction makes way for the yarns and tools. */
  .panel > .alert, .panel > figure { order: -1 }
  .panel > figure > canvas { max-width: 18rem; max-height: 8.25rem; margin-inline: auto }
  .introduction, .main-steps { order: 1 }

  /* This bar reaches the bottom of the screen, and hides whatever scrolls behind it. */
  .main-steps {
    position: sticky;
    bottom: 0;
    z-index: 3;
    margin: auto -0.75rem 0;
    padding: 0.4rem 0.75rem 0.6rem;
    background-color: var(--wall);
    transition: background-color 0.6s;
  }

  html { scroll-padding-bottom: 4.5rem }
}

/* In Weave along, only the pattern is printed. */
@media print {
  :root:has(.along), body:has(.along), .studio.along { color-scheme: light; background: white }
  .studio.along { display: block; min-height: 0; padding: 0; transition: none }
  .studio.along > :not(.printout) { display: none }
}
