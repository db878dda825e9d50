.crowds {
  display: grid;
  grid-template-columns: repeat(auto-fill, minmax(min(15.5rem, 45%), 1fr));
  gap: 1rem;
  margin: 0;
  padding: 0;
  list-style: none;
}

.card { display: flex; flex-direction: column; align-items: center; gap: 0.5rem; padding: 1rem }
.card h2 { display: flex; align-items: center; gap: 0.5rem; font-size: 1rem; overflow-wrap: anywhere }
.card p { color: var(--muted-foreground); font-size: 0.875rem; text-align: center }
