.row-picker {
  display: grid;
  grid-template-columns: 1fr auto 3.2rem 1fr;
  align-items: center;
  gap: 0.5rem;
  margin-top: 0.3rem;
}

.row-picker button, input { height: 2.75rem; padding-inline: 0.4rem }
.row-picker .primary, label { font-size: 1em; font-weight: 600 }
input { min-width: 0; font-size: 1rem; text-align: center }

.changed {
  display: grid;
  grid-template-columns: 1fr 1fr;
  gap: 0.5rem;
  padding: 0.6rem;
  border: 1px solid var(--primary);
  border-radius: 0.5rem;
  background: #45320f;
}

.changed p { grid-column: span 2; margin: 0; font-weight: 600 }
.changed button, .row-picker button:not(.primary) { border: 1px solid #fff4; background: #fff2 }

h2 { margin: 0.2rem 0 0; font-size: 1.35rem; font-weight: 500; outline: none }

/* Only the steps scroll, so the loom and the buttons stay where they are. */
.steps {
  flex: 1 1 0;
  min-height: 5rem;
  margin: 0;
  padding: 0;
  overflow-y: auto;
  contain: size;
  list-style: none;
  scrollbar-width: thin;
}

.steps li { margin: 0; border-top: 1px solid #fff2 }

.step {
  display: grid;
  grid-template-columns: auto 1fr;
  align-items: baseline;
  gap: 0.6rem;
  width: 100%;
  padding: 0.5rem 0.4rem;
  font-size: 0.95rem;
  text-align: start;
  white-space: normal;
  outline-offset: -2px;
}

.step[aria-pressed="true"] { background: #5c4516 }
.step :global(.spool) { outline: 1px solid #fff4 }

@media (forced-colors: active) {
  .step[aria-pressed="true"] { color: HighlightText; background: Highlight; outline-color: HighlightText }
  .step :global(.spool) { outline: none }
}
