.leaf {
  display: inline-grid; flex: none; grid-template-rows: auto 1fr; align-items: center;
  width: 3.2em; height: 3.4em; overflow: hidden; font-size: 1rem; text-align: center;
  border: 1px solid var(--border); border-radius: 0.55em; background: var(--card);
  box-shadow: 0 0.15em 0 var(--border);
}
.leaf.large { font-size: clamp(1.35rem, 4vw, 1.8rem) }
.band {
  padding-block: 0.3em; background: var(--primary); color: var(--primary-foreground);
  font-size: 0.6em; font-weight: 700; letter-spacing: 0.08em; line-height: 1.2;
  text-transform: uppercase;
}
.figure { color: var(--foreground); font: 700 1.5em / 1 var(--font-heading) }
.wordy .band { letter-spacing: 0 }
.wordy .figure { font-size: 1em }
