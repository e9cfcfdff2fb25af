// The most threads that are listed behind one bar of the chart.
pub const max_sources = 25

// In characters, and not bytes.
pub const max_search_length = 200
