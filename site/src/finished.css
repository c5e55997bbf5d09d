.actions { display: grid; grid-auto-flow: column; grid-auto-columns: 1fr; gap: 0.6rem }
.actions button { border: 1px solid #8886; background: #fff2 }
.actions button:hover { background: #fff6 }

.totals { display: flex; justify-content: space-between; margin: 0; padding: 0 0.35rem }
.totals dt { font-size: 0.8rem; color: var(--muted-foreground) }
.totals dd { margin: 0; font: 1.7rem / 1.1 var(--font-heading) }
