.stats { display: grid; grid-template-columns: repeat(3, minmax(0, 1fr)); column-gap: 1.5rem }

.worst {
  display: grid;
  justify-items: start;
  gap: 1rem;
  border-inline-start: 4px solid var(--dispute);
}
.worst h2 { font-size: 1.375rem }
.eyebrow { color: var(--dispute); font-weight: 650 }
.pair { width: 100%; grid-template-columns: repeat(auto-fit, minmax(min(16rem, 100%), 1fr)) }

.ranking { display: grid; gap: 0.875rem; margin: 0; padding: 0; list-style: none }
.ranking li {
  display: grid;
  grid-template-columns: minmax(0, 2fr) minmax(0, 3fr) 4.5rem;
  align-items: center;
  gap: 1rem;
  margin: 0;
}
.ranking small { display: block }
.ranking .number { text-align: end }
.track { border-radius: 3px; background: var(--accent) }
.bar { height: 1.125rem; border-radius: 3px; background: var(--dispute) }

.retrials {
  display: grid;
  grid-template-columns: repeat(auto-fill, minmax(min(22rem, 100%), 1fr));
  align-items: start;
  gap: 1rem;
}

@media (max-width: 48rem) {
  .ranking li { grid-template-columns: minmax(0, 1fr) 4.5rem; gap: 0.25rem 1rem }
  .ranking li > :first-child { grid-column: 1 / -1 }
}
