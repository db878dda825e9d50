h1, .instructions { overflow-wrap: anywhere }

.instructions {
  max-width: 44rem;
  margin-bottom: 1.75rem;
  padding-inline-start: 0.9rem;
  border-inline-start: 3px solid var(--border);
  white-space: pre-line;
}
