// How a track's claims carry over from one check to the next.
part of track

// The end of the latest period, or else a day before any date.
pub spec fn checked_until(checks: [Check]) -> Int {
  if checks.last() is some(latest) { latest.span.end } else { Int.min_value() }
}

spec fn day_of(day: Day?) -> Int {
  if day is some(known) { known } else { Int.min_value() }
}

spec fn faulty_until(fault: Fault, checks: [Check]) -> Int {
  match fault.ending {
    some(:recovered(until, _) | :relearned(until)) => until
    none => checked_until(checks)
  }
}

// The shortfall that this check makes certain, if there is one.
spec fn made_certain(run: Run?, check: Check) -> [Span] {
  if not is_surely_short(check) { return [] }
  if run is some(earlier) and earlier.since < check.span.start {
    [Span { start: earlier.since, end: check.span.end }]
  } else {
    [check.span]
  }
}

spec fn remembers(run: Run, checks: [Check], from: Int) -> Bool {
  0 <= from < checks.size
    and run.since <= checks[from].span.start
    and run.readings >= short_count(checks[from..])
    and run.sure_spans >= sure_count(checks[from..])
    and every day: Int {
      if persisted_by(checks, from, day) { run.waiting_since is some(began) and began <= day }
    }
}

// What one more check does to the stretch that begins at `from`.
spec fn extends(checks: [Check], check: Check, from: Int) -> Bool {
  if from < 0 or from > checks.size { return false }
  all = checks + [check]
  was_short = if from == checks.size { is_short(check) } else { stays_short(checks, from) }
  short_count(all[from..]) == short_count(checks[from..]) + short_count([check])
    and sure_count(all[from..]) == sure_count(checks[from..]) + sure_count([check])
    and if stays_short(all, from) {
      was_short and (is_short(check) or not check.verdict.is_measured)
    }
    and every day: Int {
      if persisted_by(all, from, day) {
        (from < checks.size and persisted_by(checks, from, day))
          or (check.span.end <= day and persists(all, from))
      }
    }
}

proof fn next_check_extends(checks: [Check], check: Check, from: Int) {
  require 0 <= from <= checks.size

  claim extends(checks, check, from)
}

proof fn stays_borne_out(fault: Fault, checks: [Check], check: Check) {
  require is_borne_out(fault, checks)

  claim is_borne_out(fault, checks + [check])
}

proof fn next_check_counts(judged: Verdict, checks: [Check], check: Check, since: Int) {
  require since <= checked_until(checks) <= check.span.start

  claim count_of(judged, checks + [check], since, check.span.end)
    >= count_of(judged, checks, since, checked_until(checks)) + Int(check.verdict == judged)
}
