import tzdata
import ./samples { at, utc, zone_named }

test "the weekend is Saturday and Sunday, from midnight to midnight" {
  tokyo = zone_named("Asia/Tokyo")
  times = ["2027-01-08 14:59", "2027-01-08 15:00", "2027-01-10 14:59", "2027-01-10 15:00"]
  expect times.map(text => is_weekend(tokyo, at(text))) == [false, true, true, false]
  expect times.map(text => is_weekend(utc(), at(text))) == [false, false, true, true]
}

test "in every zone, a time that the clocks skip is due when they jump" {
  var jumps = 0
  for name in tzdata.names() {
    place = zone_named(name)
    var last = at("2020-01-01 00:00")
    while place.next_change(last) is some(change) and change < at("2035-01-01 00:00") {
      last = change
      skipped = 1s * (place.offset_at(change).seconds - place.offset_at(change - 1ms).seconds)
      if skipped <= 0s { continue }
      jumps += 1
      for back in [0s, 1ms, skipped] {
        wall = place.to_local(change).plus(-back) else panic("that's in range")
        expect moment_on(place, wall.date, wall.time) == change
      }
    }
  }

  expect jumps > 1000
}

// The proof that no slot is left out assumes this, as `is_near_utc`.
test "no zone's clocks are more than a day from UTC" {
  for name in tzdata.names() {
    place = zone_named(name)
    var walls = ["0000-01-01 00:00", "9999-12-31 23:59"].map(text => utc().to_local(at(text)))
    var last = at("1800-01-01 00:00")
    while place.next_change(last) is some(change) and change < at("2040-01-01 00:00") {
      last = change
      after = place.to_local(change)
      walls.extend([place.to_local(change - 1ms), after.plus(-1ms) else after, after])
    }

    for wall in walls {
      expect (moment_on(place, wall.date, wall.time) - wall.date.at(wall.time)).abs() <= day
    }
  }
}
