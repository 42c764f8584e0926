.arena { position: relative; outline: none }
.arena:has(.slowed) { border-color: var(--window) }

/* This sits on the panel's edge, so that nothing moves when the speed is changed. */
.slowed {
  position: absolute;
  top: 0;
  left: 50%;
  margin: 0;
  padding: .1rem .8rem;
  border-radius: 1rem;
  background: var(--window);
  color: black;
  font-size: .9rem;
  white-space: nowrap;
  translate: -50% -50%;
}

header { display: block }

.mode {
  display: flex;
  float: right;
  gap: .6rem;
  align-items: center;
  margin: 0;
  padding: .25rem .7rem;
  border: 1px dashed var(--window);
  border-radius: 1rem;
  font-size: .85rem;
}

.headline {
  margin: 0;
  color: var(--tone, var(--foreground));
  font-size: 1.65rem;
  font-weight: 750;
  letter-spacing: -.02em;
  line-height: 1.2;
}

.prompt { margin: .25rem 0 0; color: var(--muted-foreground) }
.prompt kbd { padding: .1rem .45rem; border: 0; background: var(--foreground); color: var(--background); font: 700 .85rem var(--mono) }

/* The track mustn't move when the words above it change. */
@media (min-width: 40.01rem) {
  header { height: 3.75rem }
  .headline, .prompt { overflow: hidden; text-overflow: ellipsis; white-space: nowrap }
}

footer { display: flex; flex-wrap: wrap; align-items: center; justify-content: space-between; gap: .75rem }

footer .row { gap: 1rem }
.speed { display: flex; align-items: center; gap: .5rem }
.show { min-width: 7rem }

.pads { display: flex; flex-wrap: wrap; gap: .5rem }

.pad {
  min-width: 3.4rem;
  height: 2.9rem;
  border: 1px solid var(--input);
  border-radius: .6rem;
  background: var(--muted);
  box-shadow: 0 4px 0 black;
  color: var(--foreground);
  font: 700 1.1rem var(--mono);
  transition: none;
  touch-action: none;
  user-select: none;
}

.pad[aria-pressed=true] { background: var(--window); box-shadow: none; color: black; translate: 0 4px }

/* The pads mustn't move under a thumb when the words above them change. */
@media (max-width: 40rem) {
  header { height: 5.8rem; overflow: hidden }
  .mode { gap: .4rem; padding: .15rem .5rem; font-size: .72rem }
  .headline { font-size: 1.15rem }
  .prompt { font-size: .85rem }
  .pads { flex: 1 0 100% }
  .pad { flex: 1; height: 4.5rem }
}
