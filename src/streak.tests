// Each letter is a check: s for short, b for below, u for usual, d for dry and m for minimum, in
// capitals if it's sure. O looks usual, but is only sure not to be short, and c looks low, but
// confirms the usual yield since day 0. Returns how many it takes to establish the trend.
fn established_after(trend: Trend, letters: Str, days_each: Int = 3) -> Int? {
  var streak = Streak { trend }
  for at, letter in letters.char_list() {
    span = Span { start: at * days_each, end: (at + 1) * days_each }
    sure_since: Day? = if letter is 'A'..='Z' { span.start } else { none }
    usual = Check { span, caught: 100, expected: 100, verdict: :usual, sure_since }
    check = match letter.lower_ascii() {
      's' => Check { ..usual, caught: 45, verdict: :short }
      'b' => Check { ..usual, caught: 75, verdict: :below }
      'd' => Check { ..usual, caught: 0, verdict: :dry }
      'm' => Check { ..usual, caught: 10, verdict: :minimum }
      'o' => usual
      'c' => Check { ..usual, caught: 75, verdict: :below, usual_since: 0 }
      else => Check { ..usual, usual_since: sure_since }
    }

    if streak.add(check) is not none { return at + 1 }
  }

  none
}

test "a shortfall takes three readings, a week and certainty" {
  expect established_after(:shortfall, "USSS") == 4
  expect established_after(:shortfall, "SS", days_each: 30) is none
  expect established_after(:shortfall, "SSSSSSSS", days_each: 1) == 7
  expect established_after(:shortfall, "ssssSsS") == 7
  expect established_after(:shortfall, "sssS", days_each: 7) == 4
}

test "dry and overflowing periods are passed over" {
  expect established_after(:shortfall, "SSdddmmm") is none
  expect established_after(:shortfall, "SddSmS") == 6
  expect established_after(:recovery, "UdmU") == 4
}

test "a good reading ends a run if it's sure, or if it outweighs the run" {
  expect established_after(:shortfall, "SSUSSUSS") is none
  expect established_after(:shortfall, "suSS") is none
  expect established_after(:shortfall, "sSuS") == 4
  expect established_after(:shortfall, "SbSS") == 4
  expect established_after(:recovery, "USUSUU") == 6
}

test "a recovery takes two usual readings that are borne out" {
  expect established_after(:recovery, "uuOO") is none
  expect established_after(:recovery, "uUU") == 3
  expect established_after(:recovery, "uc") is none
  expect established_after(:recovery, "uuc") == 3
}

test "a reading that surely isn't short ends a shortfall, though it mayn't be usual" {
  expect established_after(:shortfall, "SSOS") is none
}

type UsualCatch = Liters where 100 <= it <= 200

test "no shortfall is deep enough to outlast a return to the usual yield" (
  wrongly_due: [units.Volume; 2],
  later: [UsualCatch; 3],
) {
  // Two weeks are short, three look usual, and then one looks short by chance.
  var weeks = List<(Liters, Liters)>()
  for due in wrongly_due { weeks.push((100, 200 + due)) }
  for caught in later { weeks.push((caught, 100)) }
  weeks.push((60, 100))

  var streak = Streak { trend: :shortfall }
  for week, (caught, expected) in weeks {
    span = Span { start: 7 * week, end: 7 * week + 7 }
    graded = verdict.grade(caught, expected)
    sure_since: Day? = if graded is :short { 0 } else { none }
    expect streak.add(Check { span, caught, expected, verdict: graded, sure_since }) is none
  }
}
