.slits { display: grid; grid-template-columns: auto 1fr 4.8rem; align-items: center; gap: 0.3rem 0.7rem }
.slits input[type="range"] { width: 100%; min-width: 0; margin: 0 }
label[for] { font-size: 1em; font-weight: 600 }
output, .mark { justify-self: end; font-variant-numeric: tabular-nums }
p { grid-column: span 2; margin: 0 }
