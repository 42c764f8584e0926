.links { padding-top: .4rem }
.links :global(:is(table, thead, tr, th, td)) { background: var(--card) }
.links :global(td) { padding-block: .3rem; vertical-align: middle }

@media (min-width: 48rem) {
  .links :global(td.plot-cell) { width: 44% }
  .links :global(th:nth-child(2)) { text-align: center }
}

.link-name { line-height: 1.2 }
.link-name b { font-weight: 600 }
.link-name small { display: block; color: var(--muted-foreground); font-size: .75rem }

.amount { color: var(--tone, inherit); font: .85rem var(--mono); white-space: nowrap }
.amount small { display: block; color: var(--muted-foreground); font: .75rem var(--font-sans) }
.weakest b, .amount.weakest { color: var(--missed); font-weight: 700 }
