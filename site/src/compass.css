.compass { display: block; width: 100%; max-width: 34rem; margin-inline: auto; user-select: none }
text { text-anchor: middle; dominant-baseline: central; font-variant-numeric: tabular-nums }

.bezel { fill: var(--secondary); stroke: var(--input); stroke-width: 1.5 }
.face { fill: var(--card); stroke: var(--border) }
.tick { stroke: var(--input) }
.crosshair { stroke: var(--border) }
.hub { fill: var(--foreground); stroke: var(--card); stroke-width: 2 }
.degrees { fill: var(--muted-foreground); font-size: 9.5px }
.cardinal { fill: var(--foreground); font: 700 15px var(--font-heading) }

.truth, .guess, .crowd, .marker {
  --color: light-dark(oklch(0.52 0.14 var(--hue)), oklch(0.78 0.12 var(--hue)));
}

.truth, .guess { transition: opacity 150ms }
.faded { opacity: 0.35 }
.spoke, .leader, .miss { stroke: var(--color); stroke-linecap: round; fill: none }
.leader { stroke-width: 1.5 }
.miss { stroke-width: 6; stroke-linecap: butt; opacity: 0.28 }

.truth .spoke { stroke-width: 2.5 }
.truth circle { fill: var(--color) }
.truth text { fill: var(--card); font-size: 12px; font-weight: 700 }

.guess .spoke { stroke-width: 1.8; stroke-dasharray: 4 4 }
.guess circle { fill: var(--card); stroke: var(--color); stroke-width: 1.8 }
.guess text { fill: var(--color); font-size: 10.5px; font-weight: 700 }

.crowd { width: 100%; max-width: 11rem; margin-top: auto }
.crowd .spoke { stroke-width: 3.5 }
.vote { fill: var(--foreground); opacity: 0.45 }
.vote line { stroke: var(--foreground); stroke-width: 0.8 }

.marker {
  display: inline-grid;
  flex: none;
  place-items: center;
  width: 1.6rem;
  height: 1.6rem;
  border-radius: 50%;
  background: var(--color);
  color: var(--card);
  font-size: 0.8rem;
  font-weight: 700;
  print-color-adjust: exact;
}
