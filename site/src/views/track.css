.track {
  --name: 10.5rem;
  --result: 4.6rem;
  --row: 2.8rem;
  position: relative;
  padding-top: 1.3rem;
  overflow: clip;
}

ol { margin: 0; padding: 0; list-style: none }

.cue {
  display: grid;
  grid-template-columns: var(--name) 1fr var(--result);
  align-items: center;
  height: var(--row);
  margin: 0;
}

.cue.waiting { --tone: var(--window) }

.name { display: flex; align-items: center; gap: .6rem; min-width: 0; line-height: 1.15 }
.name div { min-width: 0 }
.name b, .name small { display: block; overflow: hidden; text-overflow: ellipsis; white-space: nowrap }
.name b { font-weight: 600 }
small { color: var(--muted-foreground); font-size: .75rem }

.result { text-align: end; font-family: var(--mono); font-size: .85rem; white-space: nowrap }
.result b { color: var(--tone) }

/* The ruler lies behind the lanes, and its marks and the playhead run down through all of them. */
.ruler { position: absolute; inset: 0 var(--result) 0 var(--name) }

.ruler span {
  position: absolute;
  inset-block: 0;
  padding-left: .25rem;
  border-left: 1px solid var(--grid);
  color: var(--muted-foreground);
  font: .68rem/1.2 var(--mono);
}

.playhead {
  position: absolute;
  inset-block: 0;
  z-index: 2;
  width: 1.5rem;
  translate: -100%;
  border-right: 2px solid white;
  background: linear-gradient(to right, transparent, rgb(255 255 255 / .12));
}

.lane { position: relative; height: 100%; border-top: 1px solid var(--grid) }
.lane > *, .wire, .slack, .gate, .ring { position: absolute }

.wire {
  bottom: 50%;
  border: solid color-mix(in srgb, var(--window) 45%, transparent);
  border-width: 0 0 2px 2px;
  border-bottom-left-radius: .6rem;
  translate: -1px 1px;
}

.slack, .gate { inset-block: 20%; min-width: 3px; border-radius: 3px }

.slack {
  border: 1px dashed var(--window);
  background: color-mix(in srgb, var(--window) 16%, transparent);
}

.gate {
  background-color: var(--window);
  background-image: linear-gradient(to left, rgb(0 0 0 / .4) min(1px, 15%), transparent 0);
  box-shadow: 0 0 1rem color-mix(in srgb, var(--window) 45%, transparent);
}

.hit .gate { background-color: color-mix(in srgb, var(--hit) 55%, black); box-shadow: 0 0 1rem rgb(74 227 160 / .4) }
.missed .gate { background-color: var(--missed); box-shadow: none }
.unjudged .gate { opacity: .35; box-shadow: none }

.anytime, .mark, .ring { top: 50%; translate: -50% -50% }
.anytime, .ring { aspect-ratio: 1; border-radius: 50% }
.anytime { width: 1rem; border: 2px solid var(--window); background: var(--card) }
.hit .anytime { display: none }
.ring { z-index: 1; border: 2px solid white }

.mark {
  z-index: 1;
  width: 5px;
  height: 2rem;
  border-radius: 3px;
  background: var(--tone);
  box-shadow: 0 0 0 1px var(--card), 0 0 .9rem var(--tone);
}

@media (prefers-reduced-motion: no-preference) {
  .mark { animation: pop .25s ease-out }
}

@keyframes pop { from { scale: 4 1.4 } }

/* A long trick's rows are squeezed, so that all of it is in sight while it's played. */
@media (min-width: 40.01rem) {
  .long { --row: 1.5rem }
  .long .name small { display: none }
  .long .name .cap { height: 1.25rem; font-size: .7rem }
  .long .mark { height: 1.3rem }
}

/* On a phone, each name sits above its lane, so that the lane has the whole width. */
@media (max-width: 40rem) {
  .track { --name: 0px; --result: 0px; --row: 3.3rem }
  .cue { position: relative; display: block }
  .cue .name, .result { position: absolute; top: .15rem; z-index: 3; font-size: .8rem }
  .cue .name { left: 0; max-width: 70%; padding-right: .3rem; background: var(--card) }
  .cue .name .cap { display: none }
  .cue .name b, .cue .name small { display: inline }
  .result { right: 0 }
  .slack, .gate { inset-block: 46% 10% }
  .anytime, .mark, .ring { top: 68% }
  .wire { bottom: 32% }
}
