h1, .facts { overflow-wrap: anywhere }
