progress { width: 5rem }
li > div { overflow-wrap: anywhere }
li > button { min-width: 5.5rem }
.struck { color: var(--muted-foreground); text-decoration: line-through }
