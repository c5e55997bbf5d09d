.lines { margin: 0; padding: 0 }

.scroller {
  height: clamp(12rem, 100dvh - 22rem, 25rem);
  margin: 0;
  padding: 0;
  border-radius: 0 0 0.5rem 0.5rem;
  background: var(--background);
  font-size: 0.82rem;
  scrollbar-width: thin;
}

.scroller :global(:is(td, th)) { height: 1.9rem; padding: 0 0.35rem }
.scroller :global(tbody tr) { position: relative }
.scroller :global(tr:has([aria-pressed="true"])) { --row-background: light-dark(#f3d9a0, #5c4516) }

/* The button reaches across its whole row. */
.yarn { position: static; display: flex; align-items: center; gap: 0.5rem; background: none }
.yarn::after { content: ""; position: absolute; inset: 0 }

@media (forced-colors: active) {
  .yarn { border: 0; outline-offset: 4px }
  .yarn[aria-pressed="true"] { color: HighlightText; background: Highlight; box-shadow: 0 0 0 3px Highlight }
}
