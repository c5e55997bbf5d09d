.spool {
  width: 1.3rem;
  height: 0.85rem;
  border-radius: 0.3rem;
  background-image: repeating-linear-gradient(105deg, #0000 0 2px, #0003 3px);
  box-shadow: inset 0 -2px 3px #0004;
}

/* In a high-contrast theme, wool keeps its own color, and all else takes the theme's. */
@media (forced-colors: active) {
  .spool { forced-color-adjust: none; border: 1px solid CanvasText }
  :global([aria-pressed="true"]) .spool { border-color: HighlightText }
}
