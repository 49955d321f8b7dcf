// Which of a job's findings the developer has dealt with.
import server/store
import ./history { Overlap }
import ./mark { first_stamp, Stamp }
import ./scope { Kind, Kinds }
import ./stuck { Spans, StuckRun }

// Failures go by `stamp`, which is when they arrived. The rest go by when they happened. No two
// kinds share a field, so that one can be acknowledged alone. The defaults cover nothing.
pub data Acknowledged {
  stamp: Stamp = first_stamp,
  stuck_through: Moment = Moment.epoch(),
  missed_through: Moment = Moment.epoch(),
  overlap_through: Moment = Moment.epoch(),
  doubled_through: Moment = Moment.epoch(),
  // The runs that were listed as stuck, which may since have been allowed longer.
  stuck: Spans = Map(),
  // The last slot that had run out and the first that hadn't, by the schedule of the time. These
  // keep their side of the line if the tolerance changes.
  last_past_slot: Moment = Moment.epoch(),
  first_open_slot: Moment = Moment.epoch(),
}

pub Acknowledged is store.Row {
  version = 2
  fn upgrade(take old: AcknowledgedV1) -> Acknowledged {
    Acknowledged {
      stamp: old.stamp,
      stuck_through: old.through,
      missed_through: old.through,
      overlap_through: old.through,
      doubled_through: old.through,
      stuck: old.stuck,
      last_past_slot: old.last_past_slot,
      first_open_slot: old.first_open_slot,
    }
  }
}

// This is how it was saved while all kinds were acknowledged together.
data AcknowledgedV1 {
  stamp: Stamp = first_stamp,
  through: Moment = Moment.epoch(),
  stuck: Spans = Map(),
  last_past_slot: Moment = Moment.epoch(),
  first_open_slot: Moment = Moment.epoch(),
}

pub AcknowledgedV1 is store.Row

pub fn Acknowledged.covers_stuck(self, run: StuckRun) -> Bool {
  run.allowed_until < @stuck_through or @stuck.any((first, last) => first <= run.started_at <= last)
}

pub fn Acknowledged.covers_miss(self, due: Moment, tolerance: Duration) -> Bool {
  due <= @last_past_slot or (due < @first_open_slot and due + tolerance < @missed_through)
}

pub fn Acknowledged.covers_overlap(self, overlap: Overlap) -> Bool {
  overlap.earlier_finished_at <= @overlap_through
}

pub fn Acknowledged.covers_doubled(self, started_at: Moment) -> Bool {
  started_at <= @doubled_through
}

pub spec fn Acknowledged.covers_all_of(self, other: Acknowledged, kind: Kind) -> Bool {
  match kind {
    :failed => other.stamp <= @stamp
    :stuck => every run: StuckRun {
      if other.covers_stuck(run) { @covers_stuck(run) }
    }
    :missed => every due: Moment {
      every tolerance: Duration {
        if other.covers_miss(due, tolerance) { @covers_miss(due, tolerance) }
      }
    }
    :overlap => every overlap: Overlap {
      if other.covers_overlap(overlap) { @covers_overlap(overlap) }
    }
    :doubled => every start: Moment {
      if other.covers_doubled(start) { @covers_doubled(start) }
    }
  }
}

// Adds what `other` covers of these kinds.
pub fn Acknowledged.merged(self, other: Acknowledged, kinds: Kinds) -> Acknowledged {
  // Marks can come in any order, and none brings back what another acknowledged.
  claim every kind: Kind { result.covers_all_of(self, kind) }
  claim every kind in kinds { result.covers_all_of(other, kind) }
  claim result.stamp == @stamp or result.stamp == other.stamp

  // No finding of another kind is cleared.
  claim every kind: Kind { kinds.has(kind) or @covers_all_of(result, kind) }

  var merged = copy self
  if kinds.has(:failed) { merged.stamp = max(@stamp, other.stamp) }
  if kinds.has(:stuck) {
    merged.stuck_through = max(@stuck_through, other.stuck_through)
    for first, last in other.stuck {
      invariant every from, to in other.stuck {
        _rest.has(from) or (merged.stuck.get(from) is some(end) and to <= end)
      }

      merged.stuck[first] = max(last, merged.stuck.get(first) else last)
    }
  }

  if kinds.has(:missed) {
    merged.missed_through = max(@missed_through, other.missed_through)
    merged.last_past_slot = max(@last_past_slot, other.last_past_slot)
    merged.first_open_slot = max(@first_open_slot, other.first_open_slot)
  }

  if kinds.has(:overlap) {
    merged.overlap_through = max(@overlap_through, other.overlap_through)
  }

  if kinds.has(:doubled) {
    merged.doubled_through = max(@doubled_through, other.doubled_through)
  }

  merged
}
