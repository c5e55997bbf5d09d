.yarns {
  display: grid;
  grid-template-columns: repeat(6, auto);
  justify-content: space-between;
  gap: 0.5rem 0;
  margin: 0;
  padding: 0;
  border: 0;
}

legend { margin-bottom: 0.45rem; padding: 0; font-size: 1em; font-weight: 600 }
legend span { margin-left: 0.3rem; font-weight: 400 }

/* Two sets of rings, side by side, look like yarn that's wound into a ball. */
.ball {
  appearance: none;
  width: 2.6rem;
  height: 2.6rem;
  margin: 0 3px;
  border: 0;
  border-radius: 50%;
  background-image:
    repeating-radial-gradient(circle at -50% 130%, #0000 0 3px, #0004 4px 4.5px),
    repeating-radial-gradient(circle at 230% 130%, #0000 0 3px, #0004 4px 4.5px);
  background-size: 58% 100%, 42% 100%;
  background-position: left, right;
  background-repeat: no-repeat;
  box-shadow: inset -3px -4px 8px #0007, inset 2px 3px 6px #fff4, 0 2px 4px #0008;
  rotate: 20deg;
  cursor: pointer;
  transition: rotate 0.25s;
}

.ball::before { content: none }
.ball:hover { rotate: 50deg }
.ball:checked { outline: 2px solid #f3e7cd; outline-offset: 2px }
.ball:focus-visible { outline: 3px solid var(--primary) }

.tools { display: flex; gap: 0.6rem }
.tools > :first-child { flex: 5 }
.tools > :last-child { flex: 3 }
.tools button { flex: 1; min-width: 0; height: 2.2rem; padding: 0 }
.tools button[aria-pressed="true"]:enabled { color: #241a10; background: #f3e7cd }

.dab { display: block; width: var(--size); height: var(--size); border-radius: 50%; background: currentColor }
.dab-fine { --size: 4px }
.dab-medium { --size: 10px }
.dab-broad { --size: 17px }

/* In a high-contrast theme, wool keeps its own color, and all else takes the theme's. */
@media (forced-colors: active) {
  .ball { forced-color-adjust: none; border: 2px solid CanvasText; box-shadow: none }
  .ball:checked { outline: 4px solid Highlight }
  .ball:focus-visible { outline: 4px dashed Highlight }

  .tools button[aria-pressed="true"]:enabled { color: HighlightText; background: Highlight }
  .dab { background: ButtonText }
  :disabled .dab { background: GrayText }
  [aria-pressed="true"] .dab { background: HighlightText }
}
