.year { display: flex; gap: 1px; height: 34px; width: 100%; min-width: 150px }
.year span { flex: 1; background: var(--bar) bottom no-repeat }
.year .season-start { margin-left: 3px }

.year, .legend { --bar: linear-gradient(var(--sound) 0 0) }
.growing { --bar: linear-gradient(var(--growing) 0 0) }

/* The stripes tell a grounded week from the rest for people who can't see red. */
.grounded { --bar: repeating-linear-gradient(var(--trouble) 0 3px, #f3b9a8 3px 4px) }

.legend { display: flex; flex-wrap: wrap; gap: 0 12px; margin-top: 8px; font-size: 0.78rem; color: var(--muted-foreground) }
.legend i { display: inline-block; width: 8px; height: 11px; margin-right: 4px; background: var(--bar) }
