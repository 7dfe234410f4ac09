@import "stet/look";

/* Blueprint blue, on the warm gray of concrete. */
@palette { color: #1d4e89; gray: warm }

:root {
  --radius: 6px;
  --font-size: 15px;
  --font-example: Charter, Georgia, serif;

  /* Green, amber and red mean grades here, so a dispute has a color of its own. */
  --dispute: light-dark(#6b3fa0, #c9aef2);
  --dispute-tint: light-dark(#f1eafa, #2a2139);
}

/* Anything that people type may be one long word. A table sizes its columns by whole words. */
main { overflow-wrap: anywhere }
table { overflow-wrap: normal }

:is(h1, h2) > a { color: inherit; text-decoration: none }
:is(h1, h2) > a:hover { text-decoration: underline }
nav .badge {
  padding-inline: 0.4rem;
  border-radius: 1rem;
  background: var(--primary);
  color: var(--primary-foreground);
}

/* Whatever has a grade's class is drawn in that grade's colors. Its name is always there too. */
.grade-minor {
  --ink: light-dark(#1f6a55, #7fd4b8);
  --mark: #35a081;
  --tint: light-dark(#edf7f3, #172924);
}
.grade-serious {
  --ink: light-dark(#875200, #f2c069);
  --mark: #e39a17;
  --tint: light-dark(#fdf5e4, #2d2414);
}
.grade-critical {
  --ink: light-dark(#a8261f, #ff9f97);
  --mark: #d4433a;
  --tint: light-dark(#fdefed, #311b19);
}

/* The three definitions, side by side. */
.wording { display: grid; grid-template-columns: repeat(3, minmax(0, 1fr)); gap: 0.75rem }
.wording > * {
  display: flex;
  flex-direction: column;
  gap: 0.5rem;
  padding: 0.875rem 1rem 1rem;
  border-top: 4px solid var(--mark);
  border-radius: 0 0 var(--radius) var(--radius);
  background: var(--tint);
}
.wording h3, .wording label { color: var(--ink); font-size: 1rem; font-weight: 650 }
.wording textarea { min-height: 8rem; color: var(--foreground); font-weight: normal }
.definition { white-space: pre-line }
.illustration {
  display: grid;
  gap: 0.375rem;
  padding: 0.625rem 0.75rem;
  border-radius: var(--radius);
  background: var(--card);
  color: inherit;
  text-decoration: none;
}
details .illustration { margin-top: 0.5rem }
.illustration:hover { box-shadow: 0 0 0 1px var(--mark) }
.illustration .example-text { font: 1rem/1.45 var(--font-example) }
.illustration small { display: flex; align-items: center; gap: 0.25rem; color: var(--ink) }
.entry h2 { font-size: 1.25rem }
.full-width { max-width: none }
.full-width > footer { align-items: center }
.changes { display: grid; grid-template-columns: minmax(0, 1fr); gap: 0.5rem; margin: 0 }
.changes > div {
  display: grid;
  grid-template-columns: 4.5rem minmax(0, 1fr);
  align-items: baseline;
}
.changes dt { color: var(--ink); font-weight: 650 }
.changes dd { margin: 0 }
.choices { display: grid; gap: 0.5rem; margin: 0 }
.choices dt { font-weight: 600 }
.choices dd { margin: 0; color: var(--muted-foreground) }
.history { display: grid; gap: 1.75rem; margin: 0; padding: 0; list-style: none }
.wording > * > h3, .history h3 { margin: 0 }
.history > li { display: grid; grid-template-columns: minmax(0, 1fr); gap: 0.375rem }
.side-card { align-self: start }
fieldset[name=name] { gap: 0.375rem; padding: 0; border: 0 }

/* People. */
.people > li { align-items: flex-start; column-gap: 0.5rem }
.people > li > .badge { margin-top: 0.125rem }
.grader-tally { margin-top: 0.25rem; font-size: 0.8125rem }

/* Examples. */
.example-text { white-space: pre-line; overflow-wrap: anywhere }
.disputes .example-text { font: 1.0625rem/1.45 var(--font-example) }
td .example-text { display: block; padding-block: 0.375rem }
.example-field { min-height: 7rem }
.examples { margin: 0; padding: 0; list-style: none }
.examples > li {
  position: relative;
  display: grid;
  gap: 0.5rem;
  padding: 0.875rem 0.5rem;
  margin: 0 -0.5rem;
}
.examples > li + li { border-top: 1px solid var(--border) }
.examples > li:hover { background: var(--muted) }
.examples a { color: inherit; text-decoration: none }
.examples a::after { content: ""; position: absolute; inset: 0 }
.case {
  margin: 0 0 1.5rem;
  padding: 1.25rem 1.5rem;
  border: 1px solid var(--border);
  border-radius: var(--radius);
  background: var(--muted);
}
.case blockquote {
  max-width: 52rem;
  margin: 0 0 1rem;
  padding: 0;
  border: 0;
  color: var(--foreground);
  font: 1.375rem/1.5 var(--font-example);
}
.case figcaption { --gap: 1rem; color: var(--muted-foreground) }
.outcome { max-width: none; font-size: 1.0625rem; font-weight: 550 }
.status-to_grade { background: var(--primary); color: var(--primary-foreground) }
.status-illustration { background: var(--selected); color: var(--primary-text) }
.status-disputed { background: var(--dispute-tint); color: var(--dispute) }
.badge.draft { border: 1px dashed currentColor; background: none; color: var(--primary-text) }
.sealed {
  display: inline-flex;
  align-items: center;
  gap: 0.375rem;
  color: var(--muted-foreground);
  font-size: 0.8125rem;
  vertical-align: middle;
}
.strip {
  display: inline-grid;
  grid-template-columns: repeat(3, 4.5rem);
  gap: 2px;
  font-size: 0.75rem;
  font-weight: 600;
  text-align: center;
  vertical-align: middle;
}
.strip > * { height: 1.5rem; border-bottom: 2px solid var(--border); line-height: 1.4rem }
.strip > .chosen { border-color: var(--mark); background: var(--tint); color: var(--ink) }

/* Grading, and the votes that it reveals. */
.grade-form fieldset { padding: 0; border: 0 }
.grade-form legend { margin-bottom: 0.75rem; padding: 0; font-size: 1rem }
.choice { align-items: stretch; cursor: pointer }
.choice:hover { box-shadow: 0 0 0 1px var(--mark) }
.choice:has(:checked) { box-shadow: 0 0 0 3px var(--mark) }
.choice .definition { color: var(--foreground); font-size: var(--font-size); font-weight: normal }
.votes { display: grid; gap: 0.5rem; margin: 0.5rem 0 0; padding: 0; list-style: none }
.votes li {
  display: flex;
  align-items: flex-start;
  gap: 0.625rem;
  margin: 0;
  padding: 0.5rem 0.625rem;
  border-radius: var(--radius);
  background: var(--card);
}
.votes li > div { align-self: center }
.votes p { color: var(--muted-foreground) }
.vote-lines { display: grid; gap: 0.25rem; margin: 0; padding: 0; list-style: none }
.vote-lines li {
  display: grid;
  grid-template-columns: 4.5rem minmax(0, 1fr);
  margin: 0;
}
.vote-lines strong { color: var(--ink) }

@media screen and (max-width: 48rem) {
  .wording { grid-template-columns: minmax(0, 1fr) }
  .full-width > footer > span { flex: 1 1 100% }
  #write { order: -1 }

  /* A person's buttons stay together, below her tally. */
  .people > li:has(button) > div { flex-basis: calc(100% - 3rem) }
}

/* On a tablet, the chief's links need the room that the name would take. */
@media (40rem < width < 62rem) {
  .brand span { display: none }
}

@media screen {
  .print-only { display: none }
}

@media print {
  .screen-only { display: none }
  .entry { break-inside: avoid }
}

/* Signing in. */
.sign-in { width: 100%; max-width: 24rem; margin-inline: auto }
.signed-out { visibility: hidden }
.sign-in-again { width: 26rem; border: 0; background: none; box-shadow: none }
.sign-in-again[open] { display: grid; gap: 1rem }
.sign-in-again > .row { order: -1 }
.sign-in-again::backdrop { background: var(--background) }
