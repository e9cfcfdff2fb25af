.peaks { display: grid; gap: 0.15rem; margin: 0 -0.6rem; padding: 0; list-style: none }
.peaks button {
  display: flex; align-items: center; justify-content: space-between; width: 100%;
  padding: 0.45rem 0.6rem; border-radius: var(--radius); text-align: start;
}
.peaks button:is(:hover, [aria-pressed=true]) { background: var(--selected) }
.name { display: grid }
.total { font: 700 1.5rem var(--font-heading) }
