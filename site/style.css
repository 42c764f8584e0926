@import "stet/look";

@palette { color: #8f7bff; gray: cool }

:root {
  --window: #a08fff;
  --hit: #4ae3a0;
  --early: #55c2ff;
  --late: #ffa552;
  --missed: #ff6b8b;
  --grid: rgb(255 255 255 / .07);
  --mono: ui-monospace, "SF Mono", "Cascadia Mono", Menlo, Consolas, "Liberation Mono", monospace;
}

/* A verdict's class sets the color for whatever is drawn inside it. */
.hit { --tone: var(--hit) }
.early { --tone: var(--early) }
.late { --tone: var(--late) }
.missed { --tone: var(--missed) }
.unjudged { --tone: var(--muted-foreground) }

body { background: radial-gradient(70rem 26rem at 30% -8rem, rgb(143 123 255 / .2), transparent) no-repeat var(--background) }

.app { max-width: 86rem; margin-inline: auto; padding: 0 clamp(.6rem, 2vw, 1.5rem) 2rem; background: none; outline: none }

.top { display: flex; flex-wrap: wrap; align-items: center; gap: .5rem; padding-block: .8rem }
.top h1 { display: flex; align-items: center; gap: .6rem; margin: 0 auto 0 0; font-size: 1.1rem }
.picker { min-width: 0; max-width: 22rem }
.picker b { overflow: hidden; text-overflow: ellipsis; white-space: nowrap }

/* On a phone the buttons keep their words for screen readers only, so that they fit on one row. */
@media (max-width: 40rem) {
  .top h1 { flex: 1 0 100% }
  .picker { flex: 1 1 0; max-width: none }
  .wordy { position: absolute; width: 1px; overflow: hidden; clip-path: inset(50%); white-space: nowrap }
}

main { display: grid; grid-template-columns: minmax(0, 1fr) 21rem; gap: .9rem; align-items: start }
.column { display: grid; grid-template-columns: minmax(0, 1fr); gap: .9rem }

@media (max-width: 66rem) {
  main { grid-template-columns: minmax(0, 1fr) }
  .column { display: contents }
  .links, .drill-results { order: 1 }
}

.eyebrow { margin: 0; color: var(--muted-foreground); font-size: .75rem; font-weight: 650; letter-spacing: .08em; text-transform: uppercase }
.note { margin: 0; color: var(--muted-foreground); font-size: .8rem }

.panel {
  display: grid;
  grid-template-columns: minmax(0, 1fr);
  gap: .8rem;
  padding: 1.1rem clamp(.8rem, 2vw, 1.25rem);
  border: 1px solid var(--border);
  border-radius: .9rem;
  background: var(--card);
}

/* A key's cap is filled for a press, and hollow for a release. */
kbd.cap {
  display: grid;
  flex: none;
  place-items: center;
  min-width: 1.9rem;
  height: 1.9rem;
  padding: 0 .35rem;
  border: 1px solid transparent;
  border-radius: .4rem;
  background: var(--foreground);
  box-shadow: none;
  color: var(--background);
  font: 700 .85rem var(--mono);
}

kbd.cap.released { border: 1px dashed var(--foreground); background: none; color: var(--foreground) }
