.preview { display: grid; gap: 0.6rem; overflow-wrap: anywhere }
.preview p { margin: 0 }
.safe, .broken p { display: flex; gap: 0.4rem; align-items: center }
.lost, .gained { color: var(--muted-foreground) }
.broken {
  padding: 0.75rem 1rem;
  border-inline-start: 3px solid var(--bad);
  border-radius: 0 var(--radius) var(--radius) 0;
  background: color-mix(in srgb, var(--bad) 7%, var(--card));
}
.broken ul { margin: 0.3rem 0 0; padding: 0; list-style: none }
.broken li { margin: 0; padding-block: 0.3rem }
.broken span { color: var(--muted-foreground) }
.broken small { display: block; color: inherit; font-size: 0.875rem }
.names { margin-top: 0.5rem; font-weight: 600 }
.names span { font-weight: 400 }
.broken details { margin: 0.5rem 0 0; padding: 0; border: 0 }
