.greeting { display: flex; flex-wrap: wrap; align-items: center; gap: 1rem 1.25rem }
.greeting hgroup { flex: 1 1 12rem }
.greeting h1 { font-size: clamp(1.7rem, 5vw, 2.7rem); line-height: 1.1 }

.waiting { width: 100%; max-width: 32rem; margin-inline: auto }
