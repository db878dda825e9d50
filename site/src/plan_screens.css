form { max-width: none }

.landmark-row {
  display: grid;
  grid-template-columns: auto 1fr 6.5rem auto;
  gap: 0.5rem;
  align-items: start;
}

.landmark-row > :global(.marker) { margin-top: 0.2rem }
.landmark-row input { width: 100%; min-width: 0 }
