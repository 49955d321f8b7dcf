// Helpers that the other tests share.
import random
import time
import tzdata
import zone { Zone }

pub fn utc() -> Zone { Zone.new_utc() }
pub fn zone_named(name: Str) -> Zone { tzdata.load(name) else panic("there's no such zone") }

// Reads a time in UTC, such as "2027-01-04 09:00".
pub fn at(text: Str) -> Moment {
  time.parse("{text.replace(" ", "T")}:00Z") else panic("that isn't a time")
}

// Returns the times at which a crontab line is due. It shares no code with our own schedules.
pub fn cron(line: Str, place: Zone, from: Moment, through: Moment) -> List<Moment> {
  entry = zone.parse_cron(line) catch _ { panic("that isn't a crontab line") }
  var times = List<Moment>(), last = from - 1ms
  while entry.next(place, last) is some(next) and next <= through {
    times.push(next)
    last = next
  }

  times
}

pub const monday = at("2027-01-04 00:00")

pub fn repeating(period: Duration, count: Int, from: Moment = monday) -> List<Moment> {
  List.filled_by(count, run => from + period * run)
}

// Delays each start by a random time of under `most`.
pub fn delayed(starts: [Moment], most: Duration, seed: u64 = 1) -> List<Moment> {
  var rng = random.new(seed), late = List<Moment>()
  for start in starts { late.push(start + 1ms * rng.below(most.ms())) }
  late.sorted()
}

pub fn later(moments: [Moment], delay: Duration) -> List<Moment> {
  moments.map(moment => moment + delay)
}
