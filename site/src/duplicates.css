.alert > div { min-width: 0; overflow-wrap: anywhere }
.alert > button { align-self: center }

#duplicates { --gap: 0.6rem }
ul { display: grid; gap: 0.4rem; padding: 0; list-style: none }
li { margin: 0; display: flex; align-items: baseline; gap: 0.75rem }
li a { min-width: 0; overflow-wrap: anywhere }
li small { flex: none }
