// Limits on what a caller sends, which several routes share.
import error

// Reports walk every slot since a job's first run, so one wrong year mustn't make billions of them.
const max_age = 24h * 366 * 5
const max_clock_skew = 1m

// Returns the time that a caller gave, or else the present, to the millisecond that replies show.
pub fn checked_time(given: Moment?, now: Moment) -> Moment {
  at = given else now
  if at > now + max_clock_skew { fail error.bad_request("That time is in the future.") }
  if at < now - max_age { fail error.bad_request("That time is over five years ago.") }
  at.round_down(1ms)
}

pub type PageSize = Int where 1 <= it <= 1000
