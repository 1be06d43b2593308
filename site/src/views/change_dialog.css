form { max-width: none }
h2 { margin: 0; overflow-wrap: anywhere }
