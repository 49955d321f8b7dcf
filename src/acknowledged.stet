// Which of a job's findings the developer has dealt with.
import ./history { Overlap }
import ./mark { first_stamp, Stamp }
import ./stuck { Spans, StuckRun }

// Failures go by `stamp`, which is when they arrived. The rest go by `through`, which is when they
// happened. The defaults cover nothing.
pub data Acknowledged {
  stamp: Stamp = first_stamp,
  through: Moment = Moment.epoch(),
  // The runs that were listed as stuck, which may since have been allowed longer.
  stuck: Spans = Map(),
  // The last slot that had run out and the first that hadn't, by the schedule of the time. These
  // keep their side of the line if the tolerance changes.
  last_past_slot: Moment = Moment.epoch(),
  first_open_slot: Moment = Moment.epoch(),
}

pub fn Acknowledged.covers_stuck(self, run: StuckRun) -> Bool {
  run.allowed_until < @through or @stuck.any((first, last) => first <= run.started_at <= last)
}

pub fn Acknowledged.covers_miss(self, due: Moment, tolerance: Duration) -> Bool {
  due <= @last_past_slot or (due < @first_open_slot and due + tolerance < @through)
}

pub fn Acknowledged.covers_overlap(self, overlap: Overlap) -> Bool {
  overlap.earlier_finished_at <= @through
}

pub fn Acknowledged.covers_doubled(self, started_at: Moment) -> Bool { started_at <= @through }

pub spec fn Acknowledged.covers_all_of(self, other: Acknowledged) -> Bool {
  other.stamp <= @stamp
    and every run: StuckRun {
      if other.covers_stuck(run) { @covers_stuck(run) }
    }
    and every due: Moment {
      every tolerance: Duration {
        if other.covers_miss(due, tolerance) { @covers_miss(due, tolerance) }
      }
    }
    and every overlap: Overlap {
      if other.covers_overlap(overlap) { @covers_overlap(overlap) }
    }
    and every start: Moment {
      if other.covers_doubled(start) { @covers_doubled(start) }
    }
}

pub fn Acknowledged.merged(self, other: Acknowledged) -> Acknowledged {
  // Marks can come in any order, and none brings back what another acknowledged.
  claim result.covers_all_of(self) and result.covers_all_of(other)
  claim result.stamp == @stamp or result.stamp == other.stamp

  var stuck = copy @stuck
  for first, last in other.stuck {
    invariant every from, to in other.stuck {
      _rest.has(from) or (stuck.get(from) is some(end) and to <= end)
    }

    stuck[first] = max(last, stuck.get(first) else last)
  }

  Acknowledged {
    stamp: max(@stamp, other.stamp),
    through: max(@through, other.through),
    stuck,
    last_past_slot: max(@last_past_slot, other.last_past_slot),
    first_open_slot: max(@first_open_slot, other.first_open_slot),
  }
}
