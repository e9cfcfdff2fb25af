.week { padding: 0; list-style: none }
li { margin: 0; position: relative; display: grid; gap: 0.3rem; padding: 0 0 1rem 1.4rem }
li:last-child { padding-bottom: 0 }

/* A dot for each day, on a line that joins them. */
li::before {
  content: ""; position: absolute; inset: 0.4rem auto auto 0; z-index: 1; width: 0.65rem; height: 0.65rem;
  border: 2px solid var(--ring); border-radius: 50%; background: var(--ring);
}
li:not(:last-child)::after {
  content: ""; position: absolute; inset: 0.5rem auto -0.5rem calc(0.325rem - 1px); width: 2px;
  background: var(--border);
}
.quiet::before { border-color: var(--input); background: var(--card) }
.quiet strong { color: var(--muted-foreground); font-weight: 500 }

.heading { margin: 0; display: flex; align-items: baseline; justify-content: space-between; gap: 0.5rem }
.when { color: var(--muted-foreground); font-size: 0.85rem }
.title { line-height: 1.35; overflow-wrap: anywhere; text-decoration: none }
.title:hover { text-decoration: underline }
.more { color: var(--muted-foreground); font-size: 0.85rem }
