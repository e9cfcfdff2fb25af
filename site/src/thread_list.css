.threads { display: grid; gap: 0.6rem; padding: 0; list-style: none; container-type: inline-size }
li {
  margin: 0; position: relative; display: grid; grid-template-columns: auto minmax(0, 1fr) auto;
  align-items: start; gap: 0.6rem 1rem; padding: 1rem;
  border: 1px solid var(--border); border-radius: var(--radius); background: var(--card);
}
li:hover { border-color: var(--ring) }
.words > * { margin: 0 }
.words { display: grid; gap: 0.45rem }
h3 { font: 600 1.08rem / 1.35 var(--font-sans); overflow-wrap: anywhere }

/* The link covers its card, apart from the buttons. */
.title { color: inherit; text-decoration: none }
.title::after { content: ""; position: absolute; inset: 0 }
.side { display: flex; flex-wrap: wrap; align-items: center; gap: 0.6rem }
.side :global(button) { position: relative }

.pinned { display: flex; gap: 0.45rem; line-height: 1.45 }
.pinned :global(svg) { flex: none; margin-top: 0.15rem; color: var(--success) }
.answer {
  display: -webkit-box; overflow: hidden; overflow-wrap: anywhere;
  -webkit-box-orient: vertical; -webkit-line-clamp: 2;
}
.note { color: var(--warning); font-size: 0.85rem; font-weight: 600 }
.reply-count { display: inline-flex; align-items: center; gap: 0.3rem }
.retired h3 { color: var(--muted-foreground) }

@container (width < 32rem) {
  li { grid-template-columns: auto minmax(0, 1fr) }
  .side { grid-column: 2 }
  .side:empty { display: none }
}
