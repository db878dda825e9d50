.question { max-width: none; border-top: 4px solid var(--primary) }
.question h2 { font: 700 2.25rem/1.15 var(--font-heading); overflow-wrap: anywhere }
.question input { height: 3.5rem; font-size: 1.75rem; font-variant-numeric: tabular-nums }
.question > button { width: 100%; height: 2.75rem }

.answers { display: grid; gap: 2px; margin: 0; padding: 0; list-style: none }

.answers button {
  display: flex;
  align-items: center;
  gap: 0.75rem;
  width: 100%;
  padding: 0.5rem 0.75rem;
  border-radius: var(--radius);
  text-align: start;
}

.answers button:hover { background: var(--secondary) }
.answers button[aria-current] { background: var(--selected) }
.name { flex: 1; min-width: 0; overflow-wrap: anywhere }
.others > :global(.list) { max-width: 36rem }
