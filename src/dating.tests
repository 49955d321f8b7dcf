// Slots count from when the job began to keep its schedule, and from no later.
import random
import time
import ./calendar { day }
import ./learn { account_for, learned, totals }
import ./samples { cron, delayed, monday, repeating, utc }

test "a trial run long ago isn't the start of the schedule" {
  expect totals([monday - 1000h - 25m] + repeating(1h, 30)).missed == 0
}

test "a new schedule isn't held against the runs from before it" {
  change = monday + day * 30 + 20m
  starts = repeating(each(3h, day), 20) + repeating(1h, 100, from: change)
  expect learned(starts).since == change and totals(starts).missed == 0
}

test "a job that gains a second run a day didn't miss it on all the days before" {
  change = monday + day * 160
  starts = cron("0 2 * * *", utc(), monday, change)
    + cron("0 2,14 * * *", utc(), change, change + day * 40)
  expect totals(starts).missed == 0
}

// Within each list, any line may take the place of any other.
const related_lines: List<List<Text>> = [
  ["0 2 * * *", "0 2,14 * * *", "0 2,10,18 * * *", "0 2 * * 0-5", "0 2 * * 0,3", "0 5 * * *"],
  ["0 * * * *", "*/30 * * * *", "0 9-17 * * *", "0 9-18 * * *", "0 * * * 0-5", "0 */2 * * *"],
]

test "however a schedule changes, the new one isn't held against the runs from before it" (
  seed: u64,
) {
  set_time_limit(120s)
  lines = related_lines[each(0..related_lines.size)]
  var rng = random.new(seed), ran = List<Moment>(), from = monday
  var order = copy lines
  rng.shuffle(edit order)
  changes = each(1, 2)
  for line in order[..changes] {
    change = from + day * (90 + rng.below(60))
    ran.extend(cron(line, utc(), from, change - 1s))
    from = change
  }

  var latest = cron(order[2], utc(), from, from + day * (240 + rng.below(7)))
  skipped = latest.remove(latest.size - 2 - rng.below(20))
  starts = delayed(ran + latest, 3s, seed)
  account = account_for(starts)
  findings = account.missed + account.unscheduled
  expect findings.filter(finding => finding >= from) == [skipped]
  expect account.slots.filled >= latest.size

  // A change on the new schedule's day off could as well have come the day before. And the first of
  // two changes can be placed so late that too little is left to show the second.
  stale = Set.of(findings.filter(finding => finding < from).map(finding => time.date(finding)))
  expect stale.size <= if changes == 1 { 1 } else { 9 }
}

test "a time that failed for a month, and was then mended, was still missed" {
  due = cron("0 2,14 * * *", utc(), monday, monday + day * 150)
  lost = cron("0 14 * * *", utc(), monday + day * 60, monday + day * 90)
  expect totals(due.filter(slot => not lost.has(slot))).missed == 30
}

test "a job whose starts wandered at first is still told of a late run afterward" {
  var starts = delayed(repeating(day, 30), 90m) + repeating(day, 90, from: monday + day * 30 + 45m)
  starts[100] += 40m
  account = account_for(starts)
  expect account.unscheduled.last() == starts[100]
}
