.spread { position: relative; min-width: 9rem; height: 2.5rem; border-radius: 4px; background: rgb(0 0 0 / .25) }
.spread > * { position: absolute }

.band {
  inset-block: 0;
  background-color: color-mix(in srgb, var(--window) 24%, transparent);
  background-image: linear-gradient(to left, rgb(0 0 0 / .35) 1px, transparent 1px);
}

.typical { inset-block: 0; width: 2px; translate: -50%; background: white; opacity: .75 }

.dot { width: 6px; aspect-ratio: 1; border-radius: 50%; translate: -50% -50%; background: var(--tone); opacity: .8 }
.dot:last-child { width: 9px; outline: 2px solid white; opacity: 1 }

/* An input that's off the scale sits at the edge, and is hollow. */
.dot.beyond { border: 1.5px solid var(--tone); background: none }
