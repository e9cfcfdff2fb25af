.chart {
  display: grid; grid-template-columns: auto minmax(0, 1fr); grid-template-rows: 15rem auto;
  gap: 1.9rem 0.75rem; padding: 0.75rem 0.25rem 0 0; color: var(--muted-foreground); font-size: 0.8rem;
}
.y-axis { display: flex; flex-direction: column; justify-content: space-between; text-align: end }
.y-axis span { line-height: 0 }

/* The background draws a gridline at each quarter of the height. */
.plot {
  display: flex; border-bottom: 1px solid var(--input);
  background: linear-gradient(var(--border) 1px, transparent 1px) top / 100% 25%;
}
.slot { position: relative; flex: 1 1 0; min-width: 0 }
.x-label { position: absolute; top: calc(100% + 0.4rem); left: 50%; translate: -50% }
.x-label.open {
  z-index: 1; padding-inline: 0.45rem; border-radius: 1rem;
  background: var(--foreground); color: var(--background); font-weight: 700;
}
.x-title { grid-column: 2; text-align: center }

.bar {
  position: absolute; inset: 0; display: flex; flex-direction: column; align-items: center;
  justify-content: end; gap: 0; width: 100%; min-width: 0; padding: 0; border: 0; border-radius: 4px 4px 0 0;
}
.bar:hover, .bar[aria-pressed=true] { background: color-mix(in oklab, var(--ring) 14%, transparent) }
.bar > :is(.marks, .questions) { flex: none; width: 76%; min-width: 1px }
.questions { background: var(--chart-1) }
.marks { background: light-dark(#e09a2b, #e8ae4f) }

.legend { display: flex; flex-wrap: wrap; gap: 0.4rem 1.25rem; margin: 0; padding: 0; list-style: none }
.legend li { display: flex; align-items: center; gap: 0.45rem; margin: 0 }
.swatch { width: 0.8rem; height: 0.8rem; border-radius: 3px }
