.line { display: grid; flex: 1; grid-template-columns: minmax(0, 10rem) 6.2rem 5.2rem minmax(0, 1fr) auto; gap: .4rem; align-items: center; min-width: 0; border-radius: .4rem }
.line :is(input, select) { width: 100%; min-width: 0 }
.at-fault { outline: 2px solid var(--missed); outline-offset: 2px }

.choose { overflow: hidden; padding-inline: .3rem; font-family: var(--mono); white-space: nowrap }
.choose[aria-pressed=true] { background: var(--window); color: black }

.when { display: flex; align-items: center; gap: .4rem; padding-left: .3rem; white-space: nowrap }
.line .when input { flex: none; width: 3.4rem; padding-inline: .3rem; text-align: center }

.listening { display: flex; flex-wrap: wrap; grid-column: 1 / -1; align-items: center; gap: .3rem; color: var(--muted-foreground) }

@media (max-width: 52rem) {
  .line { grid-template-columns: 1fr 1fr auto }
  .label { grid-column: span 2 }
  .line > .icon { grid-area: 1 / 3 }
  .when { flex-wrap: wrap; grid-column: 1 / -1; padding-left: 0 }
  .when select { flex: 1 1 6rem }
}
