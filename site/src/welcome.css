.welcome {
  display: grid;
  grid-template-columns: repeat(auto-fit, minmax(min(20rem, 100%), 1fr));
  place-content: center;
  align-items: center;
  gap: 3rem;
  max-width: 60rem;
  min-height: 100dvh;
  margin-inline: auto;
  padding: 2rem 1.25rem;
}

h1 { font-size: 2.25rem }
.mark { width: 3rem; height: 3rem; color: var(--primary-text) }
.lead { font: 1.25rem/1.4 var(--font-example) }
ol { display: grid; gap: 0.75rem; margin: 0.5rem 0 0; padding: 0; list-style: none }
li { margin: 0; padding-inline-start: 0.875rem; border-inline-start: 4px solid var(--mark) }
