.merging { width: 48rem }
.finder { --gap: 0.75rem }
.candidate { display: grid; min-width: 0; padding-block: 0.35rem; overflow-wrap: anywhere; white-space: normal }
.columns { --column-width: 16rem; --gap: 1rem }
.side { --gap: 0.5rem; align-content: start; overflow-wrap: anywhere }
.side > * { margin: 0 }
