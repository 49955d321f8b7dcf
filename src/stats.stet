// Summaries of lengths of time that a few odd values don't disturb.

// Returns the upper of the two middle values if their number is even.
pub fn median(values: [Duration]) -> Duration {
  require not values.is_empty()

  values.sorted()[values.size / 2]
}

// Returns how far a typical value is from the median.
pub fn spread(values: [Duration]) -> Duration {
  require not values.is_empty()

  middle = median(values)
  median(values.map(value => (value - middle).abs()))
}

// Like `spread`, but every value counts, which makes it steadier when there are few.
pub fn mean_deviation(values: [Duration]) -> Duration {
  if values.is_empty() { return 0s }
  middle = median(values)
  var total = 0s
  for value in values { total += (value - middle).abs() }
  total / values.size
}

pub fn commonest(values: [Int]) -> Int {
  require not values.is_empty()

  var counts = Map<Int, Int>()
  for value in values { counts.increment(value) }
  values.max_by(value => counts[value]) else panic("there's at least one value")
}

// `moments` are in order.
pub fn count_before(moments: [Moment], at: Moment) -> Int {
  moments.partition_point(moment => moment < at)
}

// Returns the time from each moment to the next.
pub fn gaps(moments: [Moment]) -> List<Duration> {
  List.filled_by(max(moments.size - 1, 0), at => moments[at + 1] - moments[at])
}

pub fn round_to(value: Duration, unit: Duration) -> Duration {
  require unit > 0s

  (value + unit / 2).round_down(unit)
}

// Returns where a value falls in a repeating cycle, from 0 up to `cycle`.
pub fn wrapped(value: Duration, cycle: Duration) -> Duration {
  require cycle > 0s

  value - value.round_down(cycle)
}

// Whether the value is a whole number of units, such as minutes.
pub fn is_whole(value: Duration, unit: Duration) -> Bool {
  require unit > 0s

  wrapped(value, unit) == 0s
}

pub data Peak { center: Duration, count: Int }

const min_peak = 3

// Finds where values bunch up on a circle, such as the times of day. Values and centers are from 0
// up to `cycle`. A value is in a bunch if enough others are within `width` of it.
pub fn peaks(values: [Duration], cycle: Duration, width: Duration) -> List<Peak> {
  line = unrolled(values, cycle)
  crowds = line.map(value => {
    line.partition_point(other => other <= value + width)
      - line.partition_point(other => other < value - width)
  })

  enough = max(min_peak, (crowds.max() else return []) / 3)
  var bunches = List<List<Duration>>(), previous: Duration? = none
  for at, value in line {
    if crowds[at] < enough { continue }
    if not (previous is some(last) and value - last <= width) { bunches.push([]) }
    bunches[bunches.size - 1].push(value)
    previous = value
  }

  bunches.map(bunch => Peak { center: wrapped(median(bunch), cycle), count: bunch.size })
}

// Cuts the circle at its widest gap, so that a bunch around midnight stays whole.
fn unrolled(values: [Duration], cycle: Duration) -> List<Duration> {
  sorted = values.sorted()
  last = sorted.last() else return []
  var cut = 0, widest = sorted[0] + cycle - last
  for at in 1..sorted.size {
    if sorted[at] - sorted[at - 1] > widest {
      cut = at
      widest = sorted[at] - sorted[at - 1]
    }
  }

  sorted[cut..] + sorted[..cut].map(value => value + cycle)
}
