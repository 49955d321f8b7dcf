import bytes

test "a row that the last version saved covers every kind as it did" (was: AcknowledgedV1) {
  var saved = List<u8>()
  bytes.write_row(was, edit saved)
  now = bytes.read_row<Acknowledged>(saved) else panic("the row can't be read")
  expect now.stamp == was.stamp and now.stuck == was.stuck
  expect now.last_past_slot == was.last_past_slot and now.first_open_slot == was.first_open_slot
  for through in [now.stuck_through, now.missed_through, now.overlap_through, now.doubled_through] {
    expect through == was.through
  }
}
