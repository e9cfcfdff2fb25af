@import "stet/look";

@palette { color: #4650c8; gray: warm }

:root {
  --font-size: 15px;
  --font-heading: "Iowan Old Style", Charter, Georgia, "Liberation Serif", serif;
  --radius: 10px;
  --background: light-dark(#fbf8f3, #171514);
}

h1 { font-size: 2.1rem; letter-spacing: -0.01em }
h2 { font-size: 1.4rem }

.signed-out { visibility: hidden }

/* What someone wrote, with their own line breaks. */
.prose { font-size: 1.05rem; line-height: 1.6; overflow-wrap: anywhere; white-space: pre-wrap }

/* The small print under a title. */
.meta {
  display: flex; flex-wrap: wrap; align-items: center; gap: 0.35rem 0.75rem;
  color: var(--muted-foreground); font-size: 0.875rem;
}

.greeting { display: flex; flex-wrap: wrap; align-items: center; gap: 1rem 1.25rem }
.greeting hgroup { flex: 1 1 12rem }
