.person { max-width: 20rem }
.diagnosis h2 { font: 700 1.75rem/1.2 var(--font-heading) }
.landmark { display: flex; align-items: center; gap: 0.6rem }
