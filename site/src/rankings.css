.rankings { display: grid; gap: 2rem 2.5rem; align-items: start }
.rankings > * { min-width: 0 }
@media (width >= 66rem) { .rankings { grid-template-columns: 1fr 1fr } }

.place {
  display: inline-grid;
  place-items: center;
  min-width: 1.6rem;
  height: 1.6rem;
  border-radius: 1rem;
}

.place.first { background: #f0c14b; color: #3d2c00; font-weight: 700 }

.bar { display: flex; min-width: 6rem; height: 0.7rem }
.layout, .turn { print-color-adjust: exact }
.layout { background: var(--warning-mark) }
.turn { background: var(--chart-1) }

.legend { display: flex; flex-wrap: wrap; gap: 0.25rem 1.25rem; font-size: 0.875rem }
.legend i { display: inline-block; width: 0.7rem; height: 0.7rem; margin-inline-end: 0.4rem }

.winners { margin-bottom: 1rem }
.winners > div { border-top: 0; padding-top: 0 }
.winners dd { overflow-wrap: anywhere }
.winners dt + dd { font-size: clamp(1.25rem, 5vw, 2.1rem) }
