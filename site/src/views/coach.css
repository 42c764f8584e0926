.coach { gap: .6rem }
h3 { margin: 0; font-size: 1.25rem; font-weight: 700 }
p { margin: 0 }
.toll { color: var(--muted-foreground) }

.how { display: grid; gap: .6rem; margin: 0; padding-left: 1.2rem; color: var(--muted-foreground) }
.how li { margin: 0 }
.how b { color: var(--foreground) }

.causes { display: grid; gap: .3rem; margin: 0; padding: 0; list-style: none }
.causes li { display: grid; grid-template-columns: 5.5rem 1fr 1.6rem; align-items: center; margin: 0 }
.causes b { font-family: var(--mono); text-align: end }
.share { height: .55rem; border-radius: 1rem; background: var(--grid); overflow: hidden }
.share div { height: 100%; background: var(--missed) }
