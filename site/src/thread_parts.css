.mark {
  display: inline-flex; flex: none; align-items: center; gap: 0.4rem;
  border-radius: 2rem; white-space: nowrap;
}
span.mark { color: var(--muted-foreground); font-size: 0.875rem }
.mark[aria-pressed=true] {
  border-color: var(--warning-mark); background: var(--warning-soft); color: var(--warning);
}
.count { font-variant-numeric: tabular-nums; font-weight: 700 }
