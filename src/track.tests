import ./units { Liters, Span }
import ./verdict

fn Track.add_weeks(edit self, catches: [Liters], expected: Liters) {
  for caught in catches {
    span = Span { start: @checks.size * 7, end: @checks.size * 7 + 7 }
    graded = verdict.grade(caught, expected)
    usual_since: Day? = if graded is :usual { span.start } else { none }
    @add(Check { span, caught, expected, verdict: graded, sure_since: span.start, usual_since })
  }
}

// Weekly readings, with 100 liters expected at each.
fn track_of(catches: [Liters]) -> Track {
  var track = Track()
  track.add_weeks(catches, 100)
  track
}

test "a fault opens once, closes, and can come again" {
  track = track_of([100, 40, 40, 40, 40, 100, 100, 10, 10, 10])
  expect track.faults == [
    Fault { since: 7, opened: 28, ending: :recovered(since: 35, on: 49) },
    Fault { since: 49, opened: 70 },
  ]
  expect track.during(track.faults[0]) == Tally { checks: 4, days: 28, caught: 160, expected: 400 }
  expect track.is_faulty()
}

test "a net is doubted from its first short reading" {
  track = track_of([100, 40, 100])
  expect not track.is_faulty()
  expect not track.is_sound_since(7)
  expect track.is_sound_since(14)
}

test "a net stays in doubt until its next reading" {
  expect not track_of([100, 100, 40]).is_sound_since(each(21, 25))
  expect not track_of([40, 40, 40]).is_sound_since(each(21, 25))
}

test "a shortfall in far more fog than ever before waits four weeks, and no longer" {
  var track = track_of([100, 100, 100, 100])
  track.add_weeks([50, 50, 50, 50], 500)
  expect not track.is_faulty()
  track.add_weeks([50], 500)
  expect track.faults == [Fault { since: 28, opened: 63 }]
}

test "one freak wet period doesn't make a fault wait" {
  var track = track_of([100, 100, 100, 100, 40, 40])
  track.add_weeks([400], 1000)
  expect track.is_faulty()
}

test "fog that goes on breaking records renews the wait, for four weeks in all" {
  var track = track_of(List.filled(30, Liters(100)))
  for fog in [500, 600, 700, 800, 900, 1000] {
    track.add_weeks([50], Liters(fog))
    expect not track.is_faulty()
  }

  // It would otherwise have opened on day 231.
  track.add_weeks([50], 1100)
  expect track.faults == [Fault { since: 210, opened: 259 }]
}

test "a shortfall that passes while it waits doesn't shorten the next one's wait" {
  var track = track_of(List.filled(60, Liters(100)))
  for week in 0..11 {
    fog = Liters(1000 + 100 * week)
    track.add_weeks([if week == 3 { fog } else { 50 }], fog)
  }

  expect track.faults == [Fault { since: 448, opened: 497 }]
}

test "record fog only makes a fault wait if it's over four times the average" {
  fog = Liters(each(280, 287))
  var track = Track()
  track.add_weeks([70, 70, 70, 70], 70)
  track.add_weeks([50, 50, 50], fog)
  expect track.is_faulty() == (fog == 280)
}

test "a wait that runs into clear weather ends at the next short reading" {
  var track = track_of([100, 100, 100, 100])
  track.add_weeks([50, 50, 50], 500)
  for week in 7..15 {
    track.add(Check {
      span: Span { start: 7 * week, end: 7 * week + 7 },
      caught: 0,
      expected: 0,
      verdict: :dry,
    })
  }

  expect not track.is_faulty() and not track.is_reliable()
  track.add_weeks([10], 100)
  expect track.faults == [Fault { since: 28, opened: 112 }]
}

type Gap = Int where 1 <= it <= 10

// A net at 20%, in fog that's `rise` liters a day thicker than in the period before.
data TornPeriod { days: Gap, rise: u8, is_sure: Bool }

// The track of a net that had 10 liters a day for thirty weeks, and then these periods.
fn torn_track(periods: [TornPeriod], is_rising: Bool) -> Track {
  var track = Track(), start = 210, fog = 50
  track.add_weeks(List.filled(30, Liters(70)), 70)
  for period in periods {
    fog += period.rise
    span = Span { start, end: start + period.days }
    expected = Liters(period.days * if is_rising { fog } else { 10 })
    sure_since: Day? = if period.is_sure { start } else { none }
    track.add(Check {
      span,
      caught: expected.div(5, :floor),
      expected,
      verdict: :short,
      sure_since,
    })

    start = span.end
  }

  track
}

test "no rise in the fog delays a fault past the first sure reading four weeks on" (
  periods: [TornPeriod; 40],
) {
  rising = torn_track(periods, is_rising: true)
  [otherwise] = torn_track(periods, is_rising: false).faults else {
    expect rising.faults.is_empty()
    return
  }

  deadline = rising.checks.first_where(check => {
    check.sure_since is not none and check.span.end >= otherwise.opened + 28
  }) else return

  expect rising.faults is [fault]
    and fault.since == otherwise.since
    and otherwise.opened <= fault.opened <= deadline.span.end
}

test "a run that's outweighed can be learned from, unless it was ever certain" {
  sure_since: Day? = each(none, 0, 7, 14)
  var track = track_of([100])
  short = Check { span: Span { start: 7, end: 14 }, caught: 40, expected: 100, verdict: :short }
  track.add(short)
  track.add(Check { ..short, span: Span { start: 14, end: 21 }, sure_since })
  track.add_weeks([100], 100)
  expect track.was_sound(short.span) == (sure_since is none)
  expect track.was_sound(Span { start: 21, end: 28 })
}
