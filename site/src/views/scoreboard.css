dl { display: grid; grid-template-columns: repeat(3, 1fr); gap: .5rem; margin: 0 }
dt, dd { margin: 0; color: var(--muted-foreground); font-size: .8rem; font-weight: 400 }
.figure { color: var(--foreground); font: 700 1.7rem/1.25 var(--mono); letter-spacing: -.04em }

figure { display: grid; gap: .3rem; margin: 0 }

.bars { display: flex; gap: 3px; height: 2.8rem; margin: 0; padding: 0; list-style: none }
.bars li { display: flex; flex: 1; align-items: end; margin: 0; border-radius: 3px; background: var(--grid); overflow: hidden }
.bars div { flex: 1; background: var(--hit) }
.partial div { opacity: .45 }
