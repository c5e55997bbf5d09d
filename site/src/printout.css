.printout { color: black; background: white; font-size: 10pt }

@media screen {
  .printout { display: none }
}

h2 { margin: 0 0 0.6em; font-size: 15pt; column-span: all }
p { margin: 0.5em 0 }
.colors { max-width: 26rem; margin: 1em 0 }

.all-rows { break-before: page; columns: 2; column-gap: 2em; font-size: 9pt }
.all-rows div, li { break-inside: avoid }
h3 { margin: 0; font-size: 10pt; font-weight: 700; break-after: avoid }
ul { margin: 0.1em 0 0.8em; padding-inline-start: 1.3em; list-style: circle }
li { margin: 0 }
