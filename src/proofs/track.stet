// What a track's claims mean, and how they carry over from one check to the next.
part of track

// A check that looks short can still be the one that confirms a recovery.
pub spec fn is_short(check: Check) -> Bool { check.verdict is :short and check.usual_since is none }

// Whether it's certain by itself, or together with any number of earlier periods.
spec fn is_surely_short(check: Check) -> Bool {
  check.verdict is :short and check.sure_since is not none
}

spec fn covers(spans: [Span], from: Int, to: Int) -> Bool {
  any span in spans { span.start <= from and to <= span.end }
}

// Whether this check is short, and so is every later one that could be measured.
spec fn stays_short(checks: [Check], from: Int) -> Bool {
  0 <= from < checks.size
    and is_short(checks[from])
    and every at in from..checks.size { is_short(checks[at]) or not checks[at].verdict.is_measured }
}

spec fn short_count(checks: [Check]) -> Int { checks.count(check => check.verdict is :short) }

// How many are certainly short by themselves, as when the neighbors are read on the same days.
spec fn sure_count(checks: [Check]) -> Int {
  checks.count(check => check.verdict is :short and check.sure_since == check.span.start)
}

// Whether the net has been short from this check to the latest, which makes that certain. It takes
// three readings and four weeks, or one week if two of them are certain by themselves.
spec fn persists(checks: [Check], from: Int) -> Bool {
  if not stays_short(checks, from) { return false }
  since = checks[from].span.start
  latest = checks[checks.size - 1]
  days_needed = if sure_count(checks[from..]) >= 2 { 7 } else { 28 }
  short_count(checks[from..]) >= 3
    and latest.span.end - since >= days_needed
    and is_short(latest)
    and latest.sure_since is some(day)
    and day >= since
}

// Whether that was already so at some reading up to this day.
spec fn persisted_by(checks: [Check], from: Int, day: Int) -> Bool {
  any at, check in checks { check.span.end <= day and persists(checks[..at + 1], from) }
}

spec fn count_of(judged: Verdict, checks: [Check], from: Int, to: Int) -> Int {
  checks.count(
    check => check.verdict == judged and from <= check.span.start and check.span.end <= to
  )
}

// Three short readings over at least a week, and a certain shortfall within that time.
spec fn shows_shortfall(checks: [Check], since: Int, on: Int) -> Bool {
  count_of(:short, checks, since, on) >= 3 and on - since >= 7 and any check in checks {
    check.span.end == on
      and check.verdict is :short
      and check.sure_since is some(day)
      and day >= since
  }
}

// Two usual readings, and a certain usual yield within that time.
spec fn shows_recovery(checks: [Check], since: Int, on: Int) -> Bool {
  count_of(:usual, checks, since, on) >= 2 and any check in checks {
    check.span.end == on and check.usual_since is some(day) and day >= since
  }
}

spec fn is_borne_out(fault: Fault, checks: [Check]) -> Bool {
  shows_shortfall(checks, fault.since, fault.opened)
    and if fault.ending is some(:recovered(since, on)) {
      since >= fault.opened and shows_recovery(checks, since, on)
    }
}

pub spec fn Fault.was_over_by(self, day: Int) -> Bool {
  @ending is some(:recovered(until, _) | :relearned(until)) and until <= day
}

// Whether this time has been judged, and has no part in a certain shortfall, a fault or a run that
// may become one.
pub spec fn Track.is_cleared(self, span: Span) -> Bool {
  span.end <= checked_until(@checks)
    and every shortfall in @sure_shortfalls {
      shortfall.end <= span.start or span.end <= shortfall.start
    }
    and every fault in @faults { fault.was_over_by(span.start) or span.end <= fault.since }
    and if @streak.run is some(run) { span.end <= run.since }
}

// The end of the latest period, or else a day before any date.
pub spec fn checked_until(checks: [Check]) -> Int {
  if checks.last() is some(latest) { latest.span.end } else { Int.min_value() }
}

spec fn day_of(day: Day?) -> Int {
  if day is some(known) { known } else { Int.min_value() }
}

spec fn faulty_until(fault: Fault, checks: [Check]) -> Int {
  match fault.ending {
    some(:recovered(until, _) | :relearned(until)) => until
    none => checked_until(checks)
  }
}

// The shortfall that this check makes certain, if there is one.
spec fn made_certain(run: Run?, check: Check) -> [Span] {
  if not is_surely_short(check) { return [] }
  if run is some(earlier) and earlier.since < check.span.start {
    [Span { start: earlier.since, end: check.span.end }]
  } else {
    [check.span]
  }
}

spec fn remembers(run: Run, checks: [Check], from: Int) -> Bool {
  0 <= from < checks.size
    and run.since <= checks[from].span.start
    and run.readings >= short_count(checks[from..])
    and run.sure_spans >= sure_count(checks[from..])
    and every day: Int {
      if persisted_by(checks, from, day) { run.waiting_since is some(began) and began <= day }
    }
}

// What one more check does to the stretch that begins at `from`.
spec fn extends(checks: [Check], check: Check, from: Int) -> Bool {
  if from < 0 or from > checks.size { return false }
  all = checks + [check]
  was_short = if from == checks.size { is_short(check) } else { stays_short(checks, from) }
  short_count(all[from..]) == short_count(checks[from..]) + short_count([check])
    and sure_count(all[from..]) == sure_count(checks[from..]) + sure_count([check])
    and if stays_short(all, from) {
      was_short and (is_short(check) or not check.verdict.is_measured)
    }
    and every day: Int {
      if persisted_by(all, from, day) {
        (from < checks.size and persisted_by(checks, from, day))
          or (check.span.end <= day and persists(all, from))
      }
    }
}

proof fn next_check_extends(checks: [Check], check: Check, from: Int) {
  require 0 <= from <= checks.size

  claim extends(checks, check, from)
}

proof fn next_check_counts(judged: Verdict, checks: [Check], check: Check, since: Int) {
  require since <= checked_until(checks) <= check.span.start

  claim count_of(judged, checks + [check], since, check.span.end)
    >= count_of(judged, checks, since, checked_until(checks)) + Int(check.verdict == judged)
}
