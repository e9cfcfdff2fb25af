.columns { --column-width: 28rem; align-items: start }
