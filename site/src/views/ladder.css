.drill { gap: .6rem; border-color: color-mix(in srgb, var(--window) 55%, transparent) }
h3 { margin: 0; font-size: 1.25rem; font-weight: 700 }

ol { display: grid; margin: 0; padding: 0; list-style: none }
li { display: flex; align-items: center; gap: .5rem; margin: 0; padding: .2rem .5rem; border-radius: .4rem; color: var(--muted-foreground) }
li::before { content: "○" / ""; width: 1rem }
li small { font: .75rem var(--mono) }
.cleared::before { content: "✓" / "Cleared: "; color: var(--hit) }
li[aria-current] { background: color-mix(in srgb, var(--window) 18%, transparent); color: var(--foreground); font-weight: 600 }
li[aria-current]::before { content: "▸" / ""; color: var(--window) }
