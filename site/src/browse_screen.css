input[type=search] { flex: 1 1 19rem; width: auto }
