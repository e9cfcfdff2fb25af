@import "stet/look";

@palette { color: #4650c8; gray: warm }

:root {
  --font-size: 15px;
  --font-heading: "Iowan Old Style", Charter, Georgia, "Liberation Serif", serif;
  --radius: 10px;
  --background: light-dark(#fbf8f3, #171514);
}

h1 { font-size: 2.1rem; letter-spacing: -0.01em }
h2 { font-family: var(--font-heading); font-size: 1.45rem }
.card { border-radius: var(--radius) }
form.card { max-width: none }

p.empty { max-width: none; border: 1px dashed var(--input); border-radius: var(--radius) }
form > p { margin-block: 0 }

.signed-out { visibility: hidden }

/* What someone wrote, with their own line breaks. */
.prose { margin: 0; font-size: 1.05rem; line-height: 1.6; overflow-wrap: anywhere; white-space: pre-wrap }

/* The small print under a title. */
.meta {
  margin: 0; display: flex; flex-wrap: wrap; align-items: center; gap: 0.35rem 0.75rem;
  color: var(--muted-foreground); font-size: 0.875rem;
}

/* A main column with a narrow one beside it, or below it on a phone. */
.with-aside { display: grid; align-items: start; gap: 2rem }
.with-aside > * { min-width: 0 }
.with-aside > .stack { --gap: 1.5rem }
.with-aside :is(section, .card).stack { --gap: 0.85rem }
:is(.filters, .card) + .with-aside { margin-top: 1.5rem }
aside h2 { font-size: 1.3rem }
@media (width >= 56rem) { .with-aside { grid-template-columns: minmax(0, 1fr) 20rem } }

/* The controls that narrow a list or a chart. */
.filters { display: flex; flex-wrap: wrap; align-items: center; gap: 0.6rem 1rem }
.filters select { width: auto }
