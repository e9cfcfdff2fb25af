.greeting { display: flex; flex-wrap: wrap; align-items: center; gap: 1rem 1.25rem }
.greeting hgroup { flex: 1 1 12rem }
.greeting h1 { font-size: clamp(1.7rem, 5vw, 2.7rem); line-height: 1.1 }

.links { display: grid; gap: 0.75rem; padding: 0; list-style: none }
.links li { display: grid }
.links a { line-height: 1.35; overflow-wrap: anywhere; text-decoration: none }
.links a:hover { text-decoration: underline }

.waiting { width: 100%; max-width: 32rem; margin-inline: auto }
