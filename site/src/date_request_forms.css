li { flex-wrap: wrap }
li > div { flex: 1 1 16rem; overflow-wrap: anywhere }
li :is(small, p) { white-space: normal }
