// Summaries of lengths of time that a few odd values don't disturb.

// Returns the upper of the two middle values if their number is even.
pub fn median(values: [Duration]) -> Duration {
  require not values.is_empty()

  values.sorted()[values.size / 2]
}

// Returns how far a typical value is from the median.
pub fn spread(values: [Duration]) -> Duration {
  require not values.is_empty()

  middle = median(values)
  median(values.map(value => (value - middle).abs()))
}

// Returns the time from each moment to the next.
pub fn gaps(moments: [Moment]) -> List<Duration> {
  List.filled_by(max(moments.size - 1, 0), at => moments[at + 1] - moments[at])
}
