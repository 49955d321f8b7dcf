// How well a schedule explains some runs, and how simple it is.
import time { TimeOfDay }
import ./calendar { every_day, weekdays }
import ./comparison { Comparison }
import ./ledger { Slot }
import ./schedule { Pattern, Schedule, Slack }
import ./stats { gaps, is_whole, mean_deviation, median, spread }

pub const min_repetitions = 5

// A few runs can land near some pattern's slots by chance, so it takes more if they aren't
// punctual.
const min_ragged_repetitions = 12

pub data Fit {
  schedule: Schedule,
  slack: Slack,
  comparison: Comparison,
  jitter: Duration,    // how much the lateness of the runs varies
  wander: Duration,    // how much it changes from one run to the next
  is_scattered: Bool,  // whether it varies too much for a tight tolerance to be safe
}

pub fn Fit.new(schedule: Schedule, slack: Slack, slots: [Slot], starts: [Moment]) -> Fit {
  comparison = Comparison.of_slots(:fitting, schedule, slots, starts)
  Fit {
    schedule,
    slack,
    jitter: mean_deviation(comparison.lateness),
    wander: wander_of(comparison.lateness),
    is_scattered: is_scattered(comparison.lateness, schedule.pattern),
    comparison,
  }
}

// Starts that use most of a tight tolerance will overrun it sooner or later, even if these didn't.
// This goes by medians, which late runs, a move and a slow drift leave small.
fn is_scattered(lateness: [Duration], pattern: Pattern) -> Bool {
  if pattern is :after_job(_) { return false }  // A follower's tolerance is always tight.
  tight = Slack.tight.tolerance(pattern.spacing([]))
  if lateness.count(late => late.abs() > tight * 2 / 3) < 2 { return false }
  changes = List.filled_by(lateness.size - 1, at => (lateness[at + 1] - lateness[at]).abs())
  spread(lateness) > tight / 5 and median(changes) > tight / 10
}

// Leaves out the largest change, since a single one is a move to another time.
fn wander_of(lateness: [Duration]) -> Duration {
  var total = 0s, largest = 0s
  for at in 1..lateness.size {
    change = (lateness[at] - lateness[at - 1]).abs()
    total += change
    largest = max(largest, change)
  }

  (total - largest) / max(lateness.size - 2, 1)
}

fn Fit.filled(self) -> Int { @comparison.filled.size }

pub fn Fit.faults(self) -> Int { @comparison.faults() }

// A run at the wrong time says more against a schedule than a missing one does. The longest outage
// counts as a single miss, since a job doesn't lose its schedule by being broken for a while.
pub fn Fit.explains(self, spacing: Duration) -> Bool {
  // Slack is for starts that wander, and mustn't paper over a job that was moved.
  wanders = @is_scattered or @wander >= Slack.tight.tolerance(spacing) / 2
  if @slack is :loose and not wanders { return false }

  needed = if @jitter <= max(spacing / 50, 2s) { min_repetitions } else { min_ragged_repetitions }
  missed = @comparison.missed.size - max(@comparison.worst_outage - 1, 0)
  @filled() >= needed and 3 * @comparison.unscheduled.size + 2 * missed <= @filled()
}

pub fn is_much_sharper(jitter: Duration, than: Duration) -> Bool { (jitter + 1s) * 3 < than }

// A pattern that's slightly off can stay within its tolerance for a while, but it's no explanation
// if another predicts the same runs far more closely. Returns the rest, best first.
pub fn ranked(fits: [Fit]) -> List<Fit> {
  fits.filter(fit => not fits.any(other => other.outclasses(fit))).sorted_by(fit => fit.cost())
}

// Among enough runs, a late one may suit the blunter fit by chance, and save it two faults.
fn Fit.outclasses(self, other: Fit) -> Bool {
  leeway = if @filled() >= 2 * min_ragged_repetitions { 2 } else { 0 }
  @faults() <= other.faults() + leeway
    and (is_much_sharper(@jitter, other.jitter) or @gives_needed_slack(other))
}

// Scattered starts need their slack, unless a tight fit is simpler or predicts them clearly better.
fn Fit.gives_needed_slack(self, other: Fit) -> Bool {
  @is_scattered
    and @slack is :loose
    and other.slack is :tight
    and complexity(@schedule) <= complexity(other.schedule)
    and @jitter * 3 < other.jitter * 4
}

// The lowest cost wins. It's in units of one fault, so a schedule that's more complex than another
// has to earn that by explaining more.
fn Fit.cost(self) -> Int { complexity(@schedule) + @inexactness() }

pub fn Fit.inexactness(self) -> Int {
  // Slack blunts every slot, so it has to be needed by a good share of the runs.
  bluntness = if @slack is :loose { 4 + @filled() / 10 } else { 0 }
  bluntness + @faults()
}

pub fn Fit.period(self) -> Duration? {
  if @schedule.pattern is :interval(interval) { interval.every_seconds } else { none }
}

// Returns an interval's period, unless it's a whole number of minutes, as a scheduler's is.
pub fn Fit.odd_period(self) -> Duration? {
  period = try @period()
  if is_whole(period, 1m) { none } else { period }
}

fn complexity(schedule: Schedule) -> Int {
  days = if schedule.days == every_day { 0 } else if schedule.days == weekdays { 1 } else { 2 }
  days + match schedule.pattern {
    :times_of_day(daily) => 2 * min(daily.times.size, 2 + 2 * even_stretches(daily.times))
    :interval(interval) => {
      period = interval.every_seconds
      if is_whole(period, 1m) { 5 } else if is_whole(period, 1s) { 6 } else { 8 }
    }
    :month_end(_) | :last_weekday(_) | :day_of_month(_) => 3
    :after_job(_) => 6
  }
}

// Evenly spaced times, such as each hour from 9 to 17, are no harder to state than four times.
fn even_stretches(times: [TimeOfDay]) -> Int {
  var steps = gaps(times.map(time_of_day => Moment.from_ms(time_of_day.ms_since_midnight())))
  steps.dedup()
  steps.size
}
