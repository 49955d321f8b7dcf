// Whether a job's runs are taking longer than they did.
import json { Json }
import time
import ./calendar { day }
import ./history { History }
import ./stats { median, spread }

pub type Direction = slowing | steady | speeding_up

pub data Trend { direction: Direction, earlier_seconds: time.Seconds, recent_seconds: time.Seconds }
pub Trend is Json

const recent_runs = 5

// Compares the latest five successes with the older half of the latest hundred, or of the
// latest thirty days if that's more. A baseline that far back also catches a slow creep. Failed
// runs are left out, or a job that gives up at once would seem to be speeding up.
pub fn trend_of(history: History) -> Trend? {
  successes = history.successes()
  if successes.size < 2 * recent_runs { return none }

  month_ago = successes[successes.size - 1].started_at - day * 30
  count = max(100, successes.count(run => run.started_at >= month_ago))
  durations = successes.last_items(count).filter_map(run => run.duration())
  baseline = durations[..durations.size / 2]
  earlier = median(baseline)
  recent = median(durations.last_items(recent_runs))

  noise = max(spread(baseline) * 4, 1s)
  is_real = (recent - earlier).abs() > max(noise, min(earlier, recent) / 4)
  direction: Direction = if not is_real {
    :steady
  } else if recent > earlier {
    :slowing
  } else {
    :speeding_up
  }

  Trend { direction, earlier_seconds: earlier, recent_seconds: recent }
}
