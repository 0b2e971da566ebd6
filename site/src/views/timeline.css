.timeline, .legend { --tone: var(--working); print-color-adjust: exact }
.is-ahead, .is-skipped { --tone: var(--skip) }

.timeline {
  display: grid;
  grid-template-columns: minmax(0, 1fr) minmax(0, 2.8fr);
  align-items: center;
  gap: 0.5rem 1.5rem;
  padding-right: 0.75rem;
}
.name { line-height: 1.25 }
.name small { display: block }

.lane {
  position: relative;
  display: flex;
  align-items: center;
  height: 1.9rem;
  background: linear-gradient(var(--border) 0 0) center / 100% 1px no-repeat;
}
.lane > span { position: absolute }

.stretch, .spell { height: 1.7rem; border-radius: 0.25rem; background: var(--working); box-shadow: 0 0 0 1px var(--card) }
.stretch.is-stuck { background: repeating-linear-gradient(135deg, #fff0 0 5px, #fff4 5px 7px) var(--stuck) }
.spell { background: radial-gradient(#fff8 1.2px, #fff0 1.8px) 0 0 / 6px 6px var(--legwork) }
.search { height: 0.7rem; border-radius: 1rem; background: color-mix(in srgb, var(--tone) 32%, var(--card)) }

.hint-mark {
  width: 1.25rem;
  border-radius: 50%;
  background: var(--lamp);
  color: #2b2004;
  font-size: 0.72rem;
  font-weight: 700;
  line-height: 1.25rem;
  text-align: center;
}
.reach-mark { width: 0.85rem; height: 0.85rem; border-radius: 2px; background: var(--tone); rotate: 45deg }
.lane :is(.hint-mark, .reach-mark) { box-shadow: 0 0 0 2px var(--card); translate: -50% }

.axis { position: relative; grid-column: -2; height: 1.2rem }
.axis small { position: absolute; translate: -50%; white-space: nowrap }

.in-words { display: grid; gap: 0.4rem; padding: 0; list-style: none }

.legend { display: flex; flex-wrap: wrap; gap: 0.4rem 1.3rem; padding: 0 1.5rem; color: var(--muted-foreground) }
.legend li { display: flex; align-items: center; gap: 0.5rem; margin: 0 }
.legend :is(.stretch, .spell, .search) { width: 1.4rem; max-height: 0.9rem; box-shadow: none }

@media screen and (width < 40rem) {
  .timeline { grid-template-columns: minmax(0, 1fr); gap: 0.2rem; padding-inline: 0.5rem }
}
