.planner { display: grid; grid-template-columns: repeat(auto-fit, minmax(min(24rem, 100%), 1fr)); gap: 1rem; margin-bottom: 1.5rem }
.card { display: flex; flex-direction: column; gap: 0.75rem }
.card > * { margin: 0 }
ul { padding: 0; list-style: none }
li { margin: 0 }

.chart { display: grid; flex: 1; grid-auto-columns: minmax(0, 1fr); grid-auto-flow: column; gap: 2px }
.chart button {
  display: grid;
  grid-template: 1fr auto / 100%;
  gap: 0.25rem;
  align-items: stretch;
  height: auto;
  padding: 0.25rem 12%;
  border-radius: 4px;
  text-align: center;
  font-variant-numeric: tabular-nums;
}
.chart button:hover, .chart [aria-pressed=true] { background: var(--muted) }
.track { display: flex; flex-direction: column; justify-content: end; min-height: 11rem; border-bottom: 1px solid var(--foreground) }
.gain { align-self: center; font-size: 0.8rem; color: var(--muted-foreground) }
.unlocked { background: color-mix(in srgb, var(--good) 40%, var(--card)) }
.readied { background: repeating-linear-gradient(135deg, var(--reader) 0 1px, transparent 1px 4px) }
[aria-pressed=true] .unlocked { background: var(--good) }
[aria-pressed=true] :is(.gain, .budget) { color: var(--foreground); font-weight: 700 }
.key { display: flex; gap: 0.4rem; align-items: center; font-size: 0.85rem }
.key .readied { flex: none; width: 1rem; height: 0.8rem }

/* Each addition is shown as a piece of metal type, which printers call a sort. */
.sorts { display: flex; flex-wrap: wrap; gap: 0.4rem }
.sorts li {
  display: grid;
  min-width: 4.5rem;
  padding: 0.6rem 0.8rem 0.4rem;
  border-radius: 3px;
  background: var(--foreground);
  color: var(--background);
  text-align: center;
}
.sorts span { font: 2.4rem/1.3 var(--serif) }
.sorts small { color: inherit; font-size: 0.7rem; letter-spacing: 0.08em; text-transform: uppercase }
.sorts [data-work=position] { background: none; color: var(--loose); outline: 1px dashed; outline-offset: -1px }
.unlocks { --gap: 0.35rem }
.unlocks li { font-size: 0.9rem }
.readies { color: var(--reader) }
.plan .assurance { margin-top: auto; font-size: 0.85rem }
