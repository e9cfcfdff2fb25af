.topics { display: grid; grid-template-columns: repeat(auto-fill, minmax(11.5rem, 1fr)); gap: 0.5rem }
.topics label { padding: 0.55rem 0.75rem; border: 1px solid var(--border); border-radius: var(--radius) }
.topics label:has(:checked) { border-color: var(--ring); background: var(--selected) }
