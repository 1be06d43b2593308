.unreadable { display: flex; flex-wrap: wrap; gap: 0.5rem 1rem; align-items: center }
.unreadable p { flex: 1 1 20rem; max-width: none; margin: 0 }
