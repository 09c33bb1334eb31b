.name { display: grid; grid-template-columns: auto 1fr; gap: 0 8px; align-items: center; width: 100%; min-width: 10.5rem; padding: 2px 8px; border-radius: 8px; text-align: left; line-height: 1.2 }
.name:hover { background: #f3ecd9 }
.name[aria-pressed="true"] { background: #f3e2b5 }
.name i { grid-row: span 2; width: 11px; height: 24px; border-radius: 50% / 70% 70% 30% 30%; rotate: 20deg }
.name small { color: var(--muted-foreground) }
.name .trouble { color: var(--trouble) }
.segmented { flex-wrap: nowrap; white-space: nowrap }
.segmented [aria-pressed="true"] { background: var(--sound); color: #fff }
