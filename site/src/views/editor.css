.editor { width: min(58rem, 100vw - 1rem); max-width: none }
form { max-width: none; gap: .9rem }
h2 { margin: 0 }
footer { position: sticky; bottom: -1.5rem; z-index: 3; margin-block: 0 -1.5rem; padding-block: .8rem; background: var(--popover) }
.about { display: grid; grid-template-columns: minmax(0, 1fr) 8.5rem; gap: .75rem }
.preview { padding: .75rem 1rem; border-radius: .6rem; background: var(--card); border: 1px solid var(--border) }
.preview :global(.track) { --row: 2.3rem }
footer p { flex: 1 1 14rem; align-self: center; margin: 0 }
footer .ends-drill { flex-basis: 100% }
.clashes { flex: 1 1 100%; display: grid; gap: .4rem; max-height: 20vh; overflow-y: auto }

@media (max-width: 40rem) {
  footer p { flex-basis: 100% }
}
