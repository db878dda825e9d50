h1 { display: flex; align-items: center; gap: 0.6rem; font-size: clamp(1.75rem, 5vw, 2.75rem) }
h1 > :global(svg) { color: var(--primary-text) }
hgroup p { max-width: 30rem; margin-block: 0.75rem 1rem; font-size: 1.125rem }
.welcome :global(.sign-in) { margin-inline: 0 }
@media (width >= 56rem) { .welcome > .stack { padding-top: 2rem } }
