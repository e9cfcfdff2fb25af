.thread { --gap: 1.25rem; width: 100%; max-width: 48rem; margin-inline: auto }
.question > header { margin: 0; display: grid; grid-template-columns: auto minmax(0, 1fr); align-items: start; gap: 1rem }
.question h1 { margin-bottom: 0.5rem; font-size: 1.7rem; line-height: 1.2; overflow-wrap: anywhere }
.replies { display: grid; gap: 0.6rem; padding: 0; list-style: none; outline: none }
.replies:empty { display: none }
.buttons { --gap: 0.1rem }
.editor { width: 44rem }
.back { display: inline-flex; align-items: center; gap: 0.4rem; width: fit-content; text-decoration: none }
