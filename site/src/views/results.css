.drill-results :global(:is(table, thead, tr, th, td)) { background: var(--card) }
.drill-results :global(td) { padding-block: .3rem; vertical-align: middle }

figure { display: grid; gap: .3rem; margin: 0 }
figcaption { display: grid; grid-template-columns: 1fr auto 1fr; align-items: baseline; padding-left: 3.5rem; color: var(--foreground) }
.plot { display: grid; grid-template-columns: 3.5rem minmax(0, 1fr); align-items: center; color: var(--muted-foreground); font-size: .85rem }

b { font-weight: 600 }
small { color: var(--muted-foreground); font-size: .75rem }
.pair { line-height: 1.2 }
.pair span { font: .85rem var(--mono); white-space: nowrap }
.pair small { display: block }

.badge { flex: none; font-variant-numeric: tabular-nums; white-space: nowrap }
