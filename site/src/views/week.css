.today { display: flex; flex-wrap: wrap; align-items: baseline; gap: 0 16px }
.date { font: 700 1.2rem var(--font-heading) }

/* It's as wide as its longest words, so that the page doesn't wrap anew from week to week. */
.wind { min-width: 14.5em }
.blowing { font-weight: 700 }

.larder { display: grid; line-height: 1.25; min-width: 13.5rem; padding-left: 16px; border-left: 1px solid #bfb397 }

/* It has room for its longest figures, so that the page doesn't wrap anew as a perch is moved. */
.larder small { font-variant-numeric: tabular-nums }
.larder small::after { content: "+00 gathered, −00 eaten, 00 left"; display: block; height: 0; visibility: hidden }

.flight-bar { display: flex; flex-wrap: wrap; align-items: center; gap: 8px; padding: 6px 14px; min-height: 56px }
.advice { flex: 1 1 18rem; line-height: 1.3; font-size: 0.84rem }
.trouble { color: var(--trouble) }

/* The buttons keep to the right and never wrap, so that nothing moves into Skip's place. */
.controls { display: flex; gap: 8px; margin-left: auto; white-space: nowrap }

@media (max-width: 600px) {
  .date { font-size: 1rem }
  .larder { min-width: 0; padding-left: 0; border-left: 0 }
}

@media (max-width: 380px) {
  .controls :global(svg) { display: none }
  .controls button { padding-inline: 9px }
}
