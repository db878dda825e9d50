figure { --gap: 0.5rem }

.legend { display: flex; justify-content: center; gap: 1.25rem }
.legend i { display: inline-block; width: 1.5rem; margin-inline-end: 0.4rem; vertical-align: middle }
.true { border-top: 3px solid }
.pointed { border-top: 2px dashed }
.error { border-top: 7px solid; opacity: 0.35 }

.controls {
  display: flex;
  flex-wrap: wrap;
  align-items: center;
  justify-content: space-between;
  gap: 0.6rem 1rem;
  margin-top: 0.5rem;
}

.controls input { width: 100%; max-width: none }
output { font-variant-numeric: tabular-nums }
