.days { display: grid; grid-template-columns: repeat(7, 1fr); gap: 4px }
.days button {
  display: grid; place-content: center; height: 2.25rem; padding: 0; border-radius: 7px;
  color: var(--muted-foreground); font-size: 0.875rem; font-variant-numeric: tabular-nums;
  background: color-mix(in oklab, var(--ring) var(--shade, 0%), var(--muted));
}
.days .before { grid-column: 1 / -1 }
.days .busy { color: var(--foreground); font-weight: 600 }
.shade-1 { --shade: 14% }
.shade-2 { --shade: 27% }
.shade-3 { --shade: 42% }
.days button:hover { box-shadow: inset 0 0 0 1px var(--ring) }
.days button.today { box-shadow: inset 0 0 0 2px var(--warning-mark) }
.days button[aria-pressed=true] { background: var(--primary); color: var(--primary-foreground) }
.row { --gap: 0.1rem }

/* With no room at the side, it's one row that scrolls, above the list. */
@media (width < 56rem) {
  aside { order: -1 }
  .days { display: flex; overflow-x: auto; padding-bottom: 0.4rem }
  .days button { flex: none; min-width: 2.5rem; padding-inline: 0.5rem; white-space: nowrap }
  small { display: none }
}
