.failing { display: flex; gap: 1rem; align-items: center; justify-content: space-between }
.failing p { max-width: none; margin: 0 }
.failing button { flex: none }
.style-cell { color: var(--tone) }
.style-cell small { display: inline; color: var(--muted-foreground) }
.answer-dialog { width: min(64rem, 100vw - 2rem); max-width: none }
