.effects { display: grid; grid-template-columns: minmax(0, 1fr); align-content: start; gap: 0.875rem }
.effects :is(h4, h5) { margin: 0 }
.effects h5 { font-size: 0.875rem }
.effects ul { margin: 0; padding: 0; list-style: none }
.effects li {
  display: flex;
  flex-wrap: wrap;
  align-items: baseline;
  justify-content: space-between;
  column-gap: 1rem;
  margin: 0.375rem 0 0;
}
.effects a { color: inherit; font: 1rem/1.45 var(--font-example); text-decoration: none }
.effects a:hover { text-decoration: underline }
.effects strong { color: var(--ink) }
.stands-out {
  padding: 0.625rem 0.75rem;
  border-inline-start: 4px solid var(--dispute);
  background: var(--dispute-tint);
}
.stands-out h5 { color: var(--dispute) }
