// Follows one net's verdicts, and opens and closes its faults.
part proofs/track

import ./first_fog
import ./streak { Check, Run, Streak, Tally }
import ./units { Day, Span }
import ./verdict { Verdict }

// How long a fault can be held back, in case new fog shows that the net had a dry start.
const max_wait_days = 28

// `since` is when the net was first back to its usual yield, and `on` is when that was established.
pub type Ending = recovered(since: Day, on: Day) | relearned(on: Day)

pub data Fault {
  since: Day,   // When its first short period began.
  opened: Day,  // When the shortfall was established.
  ending: Ending? = none,
}

// Whether this time has a day in common with the fault, from its start until it was closed.
pub fn Fault.overlaps(self, span: Span) -> Bool {
  is_over = @ending is some(:recovered(_, on) | :relearned(on)) and on <= span.start
  @since < span.end and not is_over
}

pub type Track {
  pub readonly checks: List<Check> = [],
  pub readonly faults: List<Fault> = [],
  streak: Streak = Streak { trend: :shortfall },
  last_doubted: Day? = none,
  last_unreliable: Day? = none,
  first_check: Size = 0,    // The first since the net was last relearned.
  first_learned: Size = 0,  // The first since it was last still learning.

  // Each certainly short period, with the run of short readings that led up to it.
  sure_shortfalls: ProofOnly<List<Span>> = proof_only([]),
}
  // Every fault was opened, and every recovery confirmed, by the net's own readings.
  claim every fault in @faults { is_borne_out(fault, @checks) }

  // No two of them share a shortfall.
  claim every late in 0..@faults.size {
    every early in 0..late { @faults[early].opened <= @faults[late].since }
  }

  // Only the latest fault can be open, and while it is, the streak looks for its end.
  claim every at, fault in @faults { at == @faults.size - 1 or fault.ending is not none }
  claim (@streak.trend is :recovery) == (@faults.last() is some(fault) and fault.ending is none)

  claim every check in @checks { check.span.end <= checked_until(@checks) }
  claim every fault in @faults { fault.opened <= checked_until(@checks) }
  claim if @streak.run is some(run) {
    run.since < checked_until(@checks)
      and run.sure_until <= checked_until(@checks)
      and day_of(run.waiting_since) <= checked_until(@checks)
      and every fault in @faults { fault.opened <= run.since }
      and run.readings
        <= count_of(@streak.trend.verdict, @checks, run.since, checked_until(@checks))
  }

  // No short reading is forgotten, until one that isn't short follows it.
  claim @first_check <= @checks.size
  claim if @streak.trend is :shortfall {
    every from in @first_check..@checks.size {
      if stays_short(@checks, from) { @streak.run is some(run) and remembers(run, @checks, from) }
    }
  }

  // No certain shortfall is forgotten.
  claim every check in @checks {
    if is_surely_short(check) { covers(@sure_shortfalls, check.span.start, check.span.end) }
  }

  // The days of doubt take in every short period and every fault.
  claim day_of(@last_unreliable) <= day_of(@last_doubted)
  claim every check in @checks {
    if is_short(check) { check.span.end <= day_of(@last_doubted) }
  }
  claim every shortfall in @sure_shortfalls { shortfall.end <= day_of(@last_unreliable) }
  claim if is_unreliable(@streak) { checked_until(@checks) <= day_of(@last_unreliable) }
  claim every fault in @faults { faulty_until(fault, @checks) <= day_of(@last_unreliable) }

pub fn Track.new() -> Track { Track {} }

pub fn Track.is_faulty(self) -> Bool { @faults.last() is some(fault) and fault.ending is none }

// Whether other nets can be judged by this one. A shortfall rules that out even before it's a
// fault.
pub fn Track.is_reliable(self) -> Bool {
  claim if result { not @is_faulty() }

  not is_unreliable(@streak)
}

// Whether it has been reliable for all of the time after this day.
pub fn Track.is_reliable_since(self, day: Day) -> Bool {
  claim if result and @is_reliable() {
    every fault in @faults { fault.was_over_by(day) }
  }

  (@last_unreliable else day) <= day
}

// Whether nothing has looked wrong with the net after this day. A doubt that its latest reading
// left open also covers the days since then.
pub fn Track.is_sound_since(self, day: Day) -> Bool {
  claim every span: Span {
    if result and day <= span.start and span.end <= checked_until(@checks) { @is_cleared(span) }
  }

  claim if result {
    every fault in @faults { fault.was_over_by(day) }
  }

  not is_doubted(@streak) and (@last_doubted else day) <= day
}

// No fault can open that began before this day. It's before any date if nothing has been judged.
pub fn Track.settled_until(self) -> Int {
  if @streak.run is some(run) { return run.since }
  if @checks.last() is some(latest) { latest.span.end } else { Int.min_value() }
}

// Whether this time is known to be free of faults. It may have readings that looked short, if they
// were never certain and later ones have outweighed them.
pub fn Track.was_sound(self, span: Span) -> Bool {
  claim if result {
    @is_cleared(span) and every fault in @faults { fault.was_over_by(span.start) }
  }

  span.end <= @settled_until() and @is_reliable_since(span.start)
}

// The checks since the net was last relearned, or got over a fault.
pub fn Track.checks_since_fresh_start(self) -> [Check] {
  life = @checks[@first_check..]
  some(:recovered(day, _)) = @faults.last()?.ending else return life
  life[life.partition_point(check => check.span.start < day)..]
}

// The checks after the latest at which the net was still learning.
pub fn Track.checks_since_learning(self) -> [Check] { @checks[@first_learned..] }

// A streak only looks for a recovery while there's a fault.
fn is_doubted(latest: Streak) -> Bool { latest.trend is :recovery or latest.run is not none }

fn is_unreliable(latest: Streak) -> Bool {
  latest.trend is :recovery or (latest.run is some(run) and run.sure_spans > 0)
}

pub fn Track.add(edit self, check: Check) {
  require if @checks.last() is some(previous) { previous.span.end <= check.span.start }
  require if @last_doubted is some(day) { day <= check.span.end }

  claim @checks == old @checks + [check]

  // Only a short period, which the readings leave no doubt about, opens a fault.
  claim if @faults.size != (old @faults).size {
    check.verdict is :short and check.sure_since is not none
  }

  claim if not check.verdict.is_measured { @faults == old @faults }

  // No later fault reaches back into time that was cleared.
  claim every span: Span {
    if (old self).is_cleared(span) { @is_cleared(span) }
  }

  // Nothing is cleared from the start of a run to a reading that makes its shortfall certain.
  claim (old @sure_shortfalls).is_prefix_of(@sure_shortfalls)
  claim if is_surely_short(check) and (old @streak).run is some(run) {
    covers(@sure_shortfalls, run.since, check.span.end)
  }

  // A shortfall that persists has a fault, unless it's waiting for new fog.
  claim every from in @first_check..@checks.size {
    if persists(@checks, from) {
      @is_faulty() or first_fog.has_record_fog(@checks[@first_check..], check.span.end)
    }
  }

  // Whatever the fog does, it waits for four weeks at most.
  claim every from in @first_check..@checks.size {
    if persists(@checks, from) and persisted_by(@checks, from, check.span.end - 28) { @is_faulty() }
  }

  // No fault is dropped or changed, except that a certain usual yield closes the open one.
  claim @faults.size >= (old @faults).size and every at, fault in old @faults {
    now = @faults[at]
    now == fault
      or (fault.ending is none
        and (now.since, now.opened) == (fault.since, fault.opened)
        and now.ending is some(:recovered(since, on))
        and on == check.span.end
        and check.usual_since is some(day)
        and day >= since)
  }

  prove every fault in @faults { is_borne_out(fault, @checks + [check]) }

  proof {
    if @streak.run is some(run) {
      next_check_counts(@streak.trend.verdict, @checks, check, run.since)
    }
  }

  prove every from in 0..@checks.size + 1 { extends(@checks, check, from) } by {
    next_check_extends(@checks, check, from)
  }

  @sure_shortfalls = proof_only(@sure_shortfalls + made_certain(@streak.run, check))
  @checks.push(check)
  if check.verdict is :learning { @first_learned = @checks.size }
  if @streak.add(check) is some(run) {
    match @streak.trend {
      :shortfall => {
        shortfall = Span { start: run.since, end: check.span.end }
        waiting_since = run.waiting_since else shortfall.end
        may_wait = shortfall.end - waiting_since < max_wait_days
        if may_wait and first_fog.may_be_first_fog(@checks[@first_check..], shortfall) {
          @streak.run = Run { ..run, waiting_since }
        } else {
          @faults.push(Fault { since: run.since, opened: check.span.end })
          @streak = Streak { trend: :recovery }
        }
      }
      :recovery => {
        @faults[@faults.size - 1].ending = :recovered(since: run.since, on: check.span.end)
        @streak = Streak { trend: :shortfall }
      }
    }
  }

  // A shortfall can be certain without its run being so, if that takes periods from before the run.
  is_certain = check.verdict is :short and check.sure_since is not none
  if is_doubted(@streak) or is_certain { @last_doubted = check.span.end }
  if is_unreliable(@streak) or is_certain { @last_unreliable = check.span.end }
}

// Forgets any suspicion, since the net is about to get a new usual yield.
pub fn Track.restart(edit self, day: Day) {
  require (@checks.last()?.span.end else day) <= day and (@last_doubted else day) <= day

  claim @faults.size == (old @faults).size
  claim every span: Span {
    if (old self).is_cleared(span) { @is_cleared(span) }
  }

  if @is_faulty() { @faults[@faults.size - 1].ending = :relearned(on: day) }
  @streak = Streak { trend: :shortfall }
  @last_doubted = day
  @last_unreliable = day
  @first_check = @checks.size
}

// What the net caught while it had this fault, beside what it should have.
pub fn Track.during(self, fault: Fault) -> Tally {
  var tally = Tally {}
  for check in @checks {
    if fault.ending is some(:recovered(until, _) | :relearned(until)) and check.span.end > until {
      break
    }

    if check.span.start >= fault.since { tally.add(check) }
  }

  tally
}

// The run of thin periods that ends with the latest, unless the net has been relearned since.
pub fn Track.thin_spell(self) -> Span? {
  life = @checks[@first_check..]
  first = if life.find_last_where(check => not check.is_thin) is some(at) { at + 1 } else { 0 }
  Span { start: (try life.get(first)).span.start, end: (try life.last()).span.end }
}
