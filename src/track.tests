import ./units { Liters, Span }
import ./verdict

// Weekly readings, with 100 liters expected at each.
fn track_of(catches: [Liters]) -> Track {
  var track = Track()
  for week, caught in catches {
    span = Span { start: week * 7, end: week * 7 + 7 }
    graded = verdict.grade(caught, 100)
    track.add(Check { span, caught, expected: 100, verdict: graded, sure_since: span.start })
  }

  track
}

test "a fault opens once, closes, and can come again" {
  track = track_of([100, 40, 40, 40, 40, 100, 100, 10, 10, 10])
  expect track.faults == [
    Fault { since: 7, opened: 28, ending: :recovered(since: 35, on: 49) },
    Fault { since: 49, opened: 70 },
  ]
  expect track.during(track.faults[0]) == Tally { checks: 4, days: 28, caught: 160, expected: 400 }
  expect track.is_faulty()
}

test "a net is doubted from its first short reading" {
  track = track_of([100, 40, 100])
  expect not track.is_faulty()
  expect not track.is_sound_since(7)
  expect track.is_sound_since(14)
}
