.crowds {
  display: grid;
  grid-template-columns: repeat(auto-fill, minmax(min(15.5rem, 45%), 1fr));
  gap: 1.25rem 1rem;
  margin: 0;
  padding: 0;
  list-style: none;
}

.card {
  position: relative;
  display: flex;
  flex-direction: column;
  align-items: center;
  gap: 0.5rem;
  padding: 1.25rem 1rem 1rem;
}

.card > .badge { position: absolute; inset-block-start: -0.65rem; inset-inline-end: 0.75rem; margin: 0 }
.card h2 { display: flex; align-items: center; gap: 0.5rem; font-size: 1rem; overflow-wrap: anywhere }
.card p { margin: 0; color: var(--muted-foreground); font-size: 0.875rem; text-align: center }
