.year { display: flex; gap: 1px; height: 34px; width: 100%; min-width: 150px; margin-bottom: 8px }
.year span { position: relative; flex: 1; background: var(--bar) bottom no-repeat }
.year .season-start { margin-left: 3px }

.year, .legend { --bar: linear-gradient(var(--sound) 0 0) }
.growing { --bar: linear-gradient(var(--growing) 0 0) }

/* The stripes tell a grounded week from the rest for people who can't see red. */
.grounded { --bar: repeating-linear-gradient(var(--trouble) 0 3px, #f3b9a8 3px 4px) }

/* An arrowhead under a windy week points the way that the air goes, with west on the left. */
.east { --gust: #5b3fa8; --arrowhead: polygon(0 50%, 100% 0, 100% 100%) }
.west { --gust: #b86a00; --arrowhead: polygon(0 0, 100% 50%, 0 100%) }
.year :is(.east, .west)::after { content: ""; position: absolute; inset: calc(100% + 1px) 0 auto; height: 9px; background: var(--gust); clip-path: var(--arrowhead) }

.legend { display: flex; flex-wrap: wrap; gap: 0 12px; margin-top: 8px; font-size: 0.78rem; color: var(--muted-foreground) }
.legend i { display: inline-block; width: 8px; height: 11px; margin-right: 4px; background: var(--bar) }
.legend :is(.east, .west) { background: var(--gust); clip-path: var(--arrowhead) }
