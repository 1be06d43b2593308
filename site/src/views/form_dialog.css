.change { width: min(40rem, 100vw - 2rem); max-width: none }
