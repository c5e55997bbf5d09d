/* The squares shrink to fit one sheet, whatever its size and whichever way it's turned. */
.chart { display: flex; flex-direction: column; gap: 0.6em; max-height: 98vh; break-before: page; break-inside: avoid }
.squares { width: 100%; min-height: 0 }
h2 { margin: 0; font-size: 15pt }
p { margin: 0; font-size: 9pt }

.tint { opacity: 0.22 }
.symbols, .grid, .outlines, .wraps { fill: none; stroke: black; stroke-linecap: round; stroke-linejoin: round }
.symbols { stroke-width: 0.7 }
.grid { stroke: #777; stroke-width: 0.25 }
.fifths { stroke: #555; stroke-width: 0.6 }
.outlines, .wraps { stroke-width: 1.2 }
.hooks { fill: black; stroke: white; stroke-width: 0.6; paint-order: stroke }
text { font-size: 11px; fill: black; text-anchor: middle; dominant-baseline: central }

.key {
  display: grid;
  grid-template-columns: repeat(auto-fill, minmax(10em, 1fr));
  gap: 0.3em;
  margin: 0;
  padding: 0;
  font-size: 9pt;
}

.key li { display: flex; align-items: center; gap: 0.5em; margin: 0 }
.key svg { width: 1.5em; height: 1.5em; border: 1px solid #777 }
