.funnel { position: relative; display: flex; height: 7.5rem; padding: .3rem 2.2rem .3rem 0; border-radius: 4px; background: rgb(0 0 0 / .25) }
small { position: absolute; right: .3rem; color: var(--tone); font-size: .68rem }
small.late { top: .2rem }
small.early { bottom: .2rem }
p.note { margin: auto }

.try { position: relative }
.margin, .point { position: absolute }
.margin { inset-inline: 0; background: color-mix(in srgb, var(--window) 30%, transparent) }
.point { left: 50%; width: 7px; aspect-ratio: 1; border-radius: 50%; translate: -50% 50%; background: var(--tone) }
