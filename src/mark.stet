// Names the moment at which a list of alerts was read.

// Puts what's stored in the order that it arrived, whatever times the pings gave. A stamp is the
// time of arrival, or just after the one before if the clock hasn't moved on. A plain count would
// be given out again after a restore from a backup, and an old mark would then cover new failures.
pub type Stamp = Moment

// What was stored before there were stamps has this one.
pub const first_stamp: Stamp = Moment.epoch()

// The list was made at `read_at`, from everything up to `stamp`.
pub data Mark { stamp: Stamp, read_at: Moment }

// Both halves have a fixed width, so a mark that was cut short can't pass for another.
pub fn Mark.text(self) -> Text { "{@stamp.sort_key()}-{@read_at.sort_key()}" }

pub fn Mark.parse(text: Str) -> Mark? {
  (stamp, read_at) = text.cut('-')
  Mark { stamp: try Moment.from_sort_key(stamp), read_at: try Moment.from_sort_key(try read_at) }
}

test "a mark reads back, and can go in a URL as it is" (mark: Mark) {
  text = mark.text()
  expect Mark.parse(text) == mark and text.percent_encode() == text
  for damaged in [text[1..], text[..text.size - 1], text[..16], "{text}0", "{text}-", ""] {
    expect Mark.parse(damaged) is none
  }
}
