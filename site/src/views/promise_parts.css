.broken-promise { display: flex; gap: 1rem; align-items: center; justify-content: space-between }
.broken-promise p { max-width: none; margin: 0; overflow-wrap: anywhere }
.broken-promise button { flex: none }
