.change { width: min(40rem, 100vw - 2rem); max-width: none }
.change form { max-width: none }
h2 { margin: 0; overflow-wrap: anywhere }
