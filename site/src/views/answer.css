.answer { display: grid; gap: 1rem; --verdict: var(--bad) }
.answer[data-verdict=yes] { --verdict: var(--good) }
.answer[data-verdict=unconfirmed] { --verdict: var(--reader) }

header { display: flex; flex-wrap: wrap; gap: 0.75rem; align-items: end; justify-content: space-between }
p { max-width: none; margin: 0 }
.verdict { font: italic 500 2rem/1.2 var(--serif); color: var(--verdict) }
.summary { font-size: 1.05rem }
.left-out { font-size: 0.85rem }

.proofs {
  display: grid;
  grid-template-columns: repeat(auto-fit, minmax(min(17rem, 100%), 1fr));
  gap: 1rem;
  margin: 0;
  padding: 0;
  list-style: none;
}
.proofs li {
  display: grid;
  grid-row: span 3;
  grid-template-rows: subgrid;
  gap: 0.3rem;
  padding: 1rem 1.15rem;
  border: 1px solid var(--border);
  border-radius: var(--radius);
  background: var(--card);
}
h3 { display: flex; gap: 0.45rem; align-items: center; margin: 0; font-size: 1.15rem }
.reason { color: var(--muted-foreground); font-size: 0.9rem }
.alphabet {
  display: flex;
  flex-wrap: wrap;
  gap: 0.15em 0.2em;
  align-content: start;
  align-items: baseline;
  padding-top: 0.6rem;
  border-top: 1px solid var(--border);
  font-size: 1.4rem;
  line-height: 1.4;
}
