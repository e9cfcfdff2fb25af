// The most threads that are listed behind one bar of the chart.
pub const max_sources = 25
