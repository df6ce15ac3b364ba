// Says when to hold back a fault, because the fog may only just be arriving after a dry start.
part proofs/first_fog

import ./onset
import ./streak { Check }
import ./units { Liters, Span }

// How long fog counts as new, which gives it the time to become lasting fog.
const new_fog_days = 28

// Whether a shortfall came with fog that may yet show all before it to have been a dry start. A
// shortfall can be established sooner than lasting fog, so it waits while that fog is under four
// weeks old. `checks` are all of the net's since it was put up or relearned.
pub fn may_be_first_fog(checks: [Check], shortfall: Span) -> Bool {
  // The wait is over once four weeks pass without two records, and steady fog has none.
  claim if result { has_record_fog(checks, shortfall.end) }

  var wettest: Liters = 0, liters: Liters = 0, days = 0
  spec var driest = 0
  for at, check in checks {
    invariant every past in checks[..at] {
      if is_past(past, shortfall.end) { daily_fog(past) <= wettest.units }
    }

    invariant days >= 0 and driest * days <= liters.units
    invariant days == 0
      or any past in checks { is_past(past, shortfall.end) and daily_fog(past) == driest }

    if check.verdict is :learning or shortfall.end - check.span.start > new_fog_days {
      due = check.expected else check.caught
      spec driest = if days == 0 { daily_fog(check) } else { min(driest, daily_fog(check)) }
      wettest = max(wettest, check.span.per_day(due))
      liters += due
      days += check.span.days()
    }
  }

  if days == 0 { return false }
  average = liters.div(days, :floor)
  prove driest <= average.units
  prove every check in checks {
    if daily_fog(check) > wettest.units and daily_fog(check) > 4 * average.units {
      is_record(check, checks, shortfall.end)
    }
  }

  var records = 0
  for at, check in checks {
    invariant records <= checks[..at].count(done => is_record(done, checks, shortfall.end))

    if check.span.start < shortfall.start { continue }
    daily = check.span.per_day(check.expected else continue)
    prove daily.units == daily_fog(check)
    if daily > wettest and onset.is_trickle(average, daily) { records += 1 }
  }

  records > 1
}
