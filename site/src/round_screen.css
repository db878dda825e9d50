h1, .instructions { overflow-wrap: anywhere }
.instructions { max-width: 44rem; white-space: pre-line }
.badge { margin-inline-end: 0.35rem }
