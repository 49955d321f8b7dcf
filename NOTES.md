# Notes

## Open questions
- **Does the weekend rule hold against a pin?** SPEC.md says "never", so it does. Whatever the
  schedule, a job has no weekend slots until it first starts on a weekend. The cost is that a new
  seven-day job that dies on its first Saturday isn't reported until Monday.
- **When is a slot past?** No run starts on the very second, so each schedule has a tolerance. A slot
  is past once that has run out. Until then it's neither filled nor missed, but still expected.
- **How few repetitions are too few?** Fewer than five, for every kind of schedule. So a monthly job
  takes five months, unless its history is sent in or its schedule is pinned by hand.
- **Who may call it?** SPEC.md has one developer and no sign-in, so anyone who can reach it may.

## Rules that must always hold
1. One run never fills two slots.
2. Every past slot is counted once, as filled or as missed.
3. I'm never told that a slot was missed when a run for it came on time.
4. No schedule is claimed from fewer than five repetitions.
5. A job that has only ever run on weekdays is never reported missing on a weekend.
6. A schedule that I pinned stays as it is until I change it, whatever the job does.
7. A ping that was accepted is never lost or rewritten, unless I delete its job.
