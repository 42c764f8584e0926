.pips { display: inline-flex; gap: .25rem; margin-left: auto }
.pips i { width: .7rem; aspect-ratio: 1; border: 1.5px solid var(--muted-foreground); border-radius: 50% }
.pips .lit { border-color: var(--hit); background: var(--hit) }
