.reply {
  display: grid; grid-template-columns: auto minmax(0, 1fr); align-items: start; gap: 0.4rem 0.85rem;
  padding: 1rem 1.25rem; border: 1px solid var(--border); border-radius: var(--radius);
  background: var(--card);
}
.reply > .stack { --gap: 0.4rem }
.reply strong { color: var(--foreground); font-size: 1rem }

.buttons { --gap: 0.1rem; margin-inline-start: -0.5rem }
.buttons:empty { display: none }

.pinned { border-color: var(--success-mark); background: color-mix(in oklab, var(--success-soft) 60%, var(--card)) }
.pin-label {
  display: flex; grid-column: 1 / -1; align-items: center; gap: 0.4rem; margin-bottom: 0.35rem;
  color: var(--success); font-size: 0.875rem; font-weight: 600;
}
