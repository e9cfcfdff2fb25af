.reply {
  display: grid; grid-template-columns: auto minmax(0, 1fr); align-items: start; gap: 0.85rem;
  padding: 1rem 1.25rem; border: 1px solid var(--border); border-radius: var(--radius);
  background: var(--card);
}
.reply > .stack { --gap: 0.4rem }
.reply strong { color: var(--foreground); font-size: 1rem }
