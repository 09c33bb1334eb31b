small { color: var(--muted-foreground) }
h3 { font-size: 1.05rem }

.goals { display: grid; grid-template-columns: repeat(auto-fit, minmax(min(100%, 330px), 1fr)); gap: 8px 16px; list-style: none; margin: 4px 0 0; padding: 0 }
.goals li { display: grid; grid-template-columns: auto 1fr; gap: 0 8px; align-items: center; margin: 0; line-height: 1.3 }
.goals small { grid-column: 2 }
.met { color: var(--sound) }
.met b { text-decoration: line-through }

.next-goal { display: grid; gap: 2px; padding: 10px 16px }
.next-goal p { font-size: 0.84rem }
.family { display: grid; grid-template-columns: repeat(4, minmax(0, 1fr)); gap: 8px; margin-top: 4px; width: 100% }
.family label { gap: 2px; text-align: center }
progress { width: 100% }

.victory { text-align: center; justify-items: center }
.victory :global(svg) { width: 56px; height: 56px; margin: auto; color: var(--sound) }
.victory h2 { font-size: 2rem }
.victory p { margin-block: 8px 16px }
