// What it means for fog to set a record.
part of first_fog

// A period that can't be new fog, since it began over four weeks ago or wasn't judged.
spec fn is_past(check: Check, today: Int) -> Bool {
  check.verdict is :learning or today - check.span.start > 28
}

// The fog of a period, in hundredths of a liter a day.
spec fn daily_fog(check: Check) -> Int {
  (check.expected else check.caught).units.floor_div(check.span.end - check.span.start)
}

// Whether two periods of the last four weeks had more fog than any before.
pub spec fn has_record_fog(checks: [Check], today: Int) -> Bool {
  checks.count(check => is_record(check, checks, today)) >= 2
}

spec fn is_record(check: Check, checks: [Check], today: Int) -> Bool {
  today - check.span.start <= 28
    and every past in checks {
      if is_past(past, today) { daily_fog(past) < daily_fog(check) }
    }
    and any past in checks {
      is_past(past, today) and daily_fog(past) * 4 < daily_fog(check)
    }
}
