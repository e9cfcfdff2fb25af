input[type=search] { flex: 1 1 16rem; width: auto }
