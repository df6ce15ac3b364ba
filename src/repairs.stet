// Says whether a repair brought back a net's usual yield.
import ./history { History, NetId, Repair }
import ./streak { Check, Run, Streak, Tally }
import ./track { Track }

pub type Outcome =
  | restored(Tally)
  | partly_restored(Tally)
  | not_restored(Tally)
  | waiting
  | superseded   // The net was repaired again before the readings could tell.
  | no_baseline  // Its usual yield wasn't known.

pub fn outcome(known: History, repair: Repair, net: NetId, followed: Track) -> Outcome {
  // Restored takes two usual readings and a certain 85%, all from after the repair.
  claim if result is :restored(_) {
    followed.checks.count(check => check.verdict is :usual and check.span.start >= repair.day())
      >= 2
  }

  // Nor does it get the credit for a later repair.
  claim if result is :restored(_) {
    any check in followed.checks {
      check.usual_since is some(since)
        and since >= repair.day()
        and every later in known.repairs_of(net) {
          if later.day() > repair.day() { check.span.end <= later.day() }
        }
    }
  }

  day = repair.day()
  next = known.repairs_of(net).map(other => other.day()).filter(later => later > day).min()

  // The period that a repair falls in is part before and part after, so it's left out.
  found = outcome_of(followed.checks.filter(check => {
    check.span.start >= day and not (next is some(again) and check.span.end > again)
  }))

  if found is :waiting and next is not none { :superseded } else { found }
}

// A repair, and what came of it for one net.
pub data Attempt { repair: Repair, outcome: Outcome }

// The net's latest repair, which may be one of its pipe.
pub fn latest(known: History, net: NetId, followed: Track) -> Attempt? {
  tried = known.repairs_of(net)
  repair = try tried.last()
  Attempt { repair, outcome: outcome(known, repair, net, followed) }
}

// The first trend to be established decides, so a later tear doesn't count against the repair.
fn outcome_of(checks: [Check]) -> Outcome {
  // Periods that can't be measured, such as dry ones, never decide it.
  claim if checks.all(check => not check.verdict.is_measured) { result is :waiting | :no_baseline }
  claim if result is :restored(_) {
    checks.count(check => check.verdict is :usual) >= 2 and any check in checks {
      check.usual_since is some(since) and any first in checks { first.span.start <= since }
    }
  }

  var recovery = Streak { trend: :recovery }, shortfall = Streak { trend: :shortfall }
  var tally = Tally {}
  for at, check in checks {
    invariant if recovery.run is some(run) {
      run.readings <= checks[..at].count(done => done.verdict is :usual)
        and any first in checks { first.span.start == run.since }
    }

    if check.verdict is :learning { return poor_outcome(tally) else :no_baseline }
    tally.add(check)

    // An erratic net has two usual readings sooner or later, so they have to make up for poor ones.
    if recovery.add(check) is some(run) {
      was_poor = poor_outcome(tally_before(run, checks)) is not none
      if not was_poor or tally.grade() is :usual { return :restored(run.tally) }
    }

    if shortfall.add(check) is some(run) {
      return poor_outcome(tally_before(run, checks)) else :not_restored(run.tally)
    }
  }

  poor_outcome(tally) else :waiting
}

fn tally_before(run: Run, checks: [Check]) -> Tally {
  Tally.of(checks.filter(check => check.span.end <= run.since))
}

// A yield near a limit may never establish a trend, and mustn't keep the net off the round. So
// after three readings and two weeks, an estimate can fail a repair.
fn poor_outcome(tally: Tally) -> Outcome? {
  if tally.checks < 3 or tally.days < 14 or tally.grade() is :usual { return none }
  if tally.grade() is :short { :not_restored(tally) } else { :partly_restored(tally) }
}
