.links { margin: 0; display: grid; gap: 0.75rem; padding: 0; list-style: none }
.links li { display: grid; margin: 0 }
.links a { line-height: 1.35; overflow-wrap: anywhere; text-decoration: none }
.links a:hover { text-decoration: underline }
