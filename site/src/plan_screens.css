form { max-width: none }

.landmark-row {
  display: grid;
  grid-template-columns: auto 1fr 6rem auto;
  gap: 0.25rem 0.5rem;
  align-items: center;
}

.landmark-row > input { width: 100%; min-width: 0 }
.concealed { text-align: center }

/* A field's message goes under the whole row, since the bearing's column is too narrow for one. */
.landmark-row > :global(:not(input, button, .marker, .concealed)) {
  grid-column: 2 / -1;
  order: 1;
  margin: 0;
}
