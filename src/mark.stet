// Names a list of alerts, by when it was read and what it was narrowed to.
import codec
import ./names { Name }
import ./scope { parse_kinds, Kind, Scope }

// Puts what's stored in the order that it arrived, whatever times the pings gave. A stamp is the
// time of arrival, or just after the one before if the clock hasn't moved on. A plain count would
// be given out again after a restore from a backup, and an old mark would then cover new failures.
pub type Stamp = Moment

// What was stored before there were stamps has this one.
pub const first_stamp: Stamp = Moment.epoch()

// The list was made at `read_at`, from everything up to `stamp`.
pub data Mark { stamp: Stamp, read_at: Moment, scope: Scope = Scope {} }

// Both ends have a fixed width, and only a whole list's mark has a dash, so a mark that was cut
// short can't pass for another.
pub fn Mark.text(self) -> Text {
  (stamp, read_at) = (@stamp.sort_key(), @read_at.sort_key())
  if @scope == Scope {} { return "{stamp}-{read_at}" }
  kinds = Kind.all.filter(kind => @scope.kinds.has(kind)).map(kind => kind.name)
  "{stamp}_{codec.hex(@scope.job else "")}_{kinds.join("_")}_{read_at}"
}

fn parse_scope(text: Str) -> Scope? {
  (job, names) = text.cut('_')
  kinds = try parse_kinds((try names).replace("_", ","))
  if job.is_empty() { return Scope { kinds } }
  name = try (try codec.from_hex(job)).into_text()
  Scope { job: try Name.of(name), kinds }
}

fn mark_of(stamp: Str, read_at: Str, scope: Scope) -> Mark? {
  Mark { stamp: try Moment.from_sort_key(stamp), read_at: try Moment.from_sort_key(read_at), scope }
}

pub fn Mark.parse(text: Str) -> Mark? {
  if text.cut('-') is (stamp, some(read_at)) { return mark_of(stamp, read_at, Scope {}) }
  (stamp, rest) = text.cut('_')
  (scope, read_at) = (try rest).cut_last('_')
  mark_of(stamp, try read_at, try parse_scope(scope))
}

test "a mark reads back, and can go in a URL as it is" (mark: Mark) {
  text = mark.text()
  expect Mark.parse(text) == mark and text.percent_encode() == text
  for damaged in [text[1..], text[..text.size - 1], text[..16], "{text}0", "{text}-", ""] {
    expect Mark.parse(damaged) is none
  }
}

test "a mark that an earlier version gave is a whole list's" {
  expect Mark.parse("80066484e2a1c700-80066489eaef8000") is some(mark) and mark.scope == Scope {}
}

test "no part of a mark is a mark, even if its job's name looks like one" {
  job = Name.of(each("", "a", "a_b:c.d", "zip-logs", "80066484e2a1c700-80066489eaef8000"))
  kinds = parse_kinds(each("failed", "doubled,stuck", "failed,stuck,missed,overlap,doubled"))
    else panic("those are kinds")
  mark = Mark { stamp: first_stamp + 1h, read_at: first_stamp + 2h, scope: Scope { job, kinds } }
  text = mark.text()
  expect Mark.parse(text) == mark and text.percent_encode() == text
  for from in 0..text.size {
    for to in from..=text.size {
      expect to - from == text.size or Mark.parse(text[from..to]) is none
    }
  }
}
