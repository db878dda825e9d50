.cards {
  display: grid;
  grid-template-columns: repeat(auto-fill, minmax(min(19rem, 100%), 1fr));
  gap: 1rem;
  padding: 0;
  list-style: none;
}

.cards:empty { display: none }

.card {
  display: flex;
  flex-direction: column;
  gap: 0.4rem;
  height: 100%;
  color: inherit;
  text-decoration: none;
  overflow-wrap: anywhere;
}

.card:hover { border-color: var(--primary) }
.card p { margin-block: 0 }
.card h2 { margin-top: 0.4rem; font: 700 1.4rem/1.2 var(--font-heading) }

.card .next {
  display: flex;
  align-items: center;
  gap: 0.4rem;
  margin-top: auto;
  padding-top: 0.75rem;
  color: var(--primary-text);
  font-weight: 600;
}
