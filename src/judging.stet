// Judges one of a net's periods by what its neighbors caught in the same time.
part of survey

const max_witnesses = 5

// How far back to look for readings that make a verdict sure.
const look_back_days = 180

fn check(watches: [Watch], period: PeriodId) -> Check {
  claim period.net < watches.size and is_check_of(watches[period.net].gauge, period.reading, result)
  claim is_founded(watches, watches[period.net], result)

  watch = watches[period.net]
  span = watch.gauge.span(period.reading - 1, period.reading)
  own = watch.caught(span)
  unjudged = Check {
    span,
    caught: own.least,
    is_minimum: own.most is none,
    is_thin: watch.climate.is_thin(own, span),
    verdict: :learning,
  }

  expected = expected_of(watches, watch, span) else {
    if watch.has_learned() { return Check { ..unjudged, verdict: :no_neighbor } }
    if is_dry_around(watches, watch, span) { return Check { ..unjudged, verdict: :dry } }
    return unjudged
  }

  judged = verdict.judge(own, expected, watch.climate.dry_limit(span))
  sure_since = find_sure_since(watches, period, judged)
  usual_since = find_usual_since(watches, period, judged)
  Check { ..unjudged, expected: expected.likely, verdict: judged, sure_since, usual_since }
}

// A new net can't tell a trickle from fog, so it goes by the nearest of those that have learned to.
fn is_dry_around(watches: [Watch], watch: Watch, span: Span) -> Bool {
  var asked = 0, dry = 0
  for pairing in watch.pairings {
    witness = watches[pairing.other]
    if not witness.is_past_dry_start(span.end) or not witness.has_learned() { continue }
    if not witness.track.is_reliable() { continue }
    caught = witness.gauge.during(span) else continue
    is_dry = caught.likely < witness.climate.dry_limit(span)
    if is_dry and caught.most is none { continue }
    asked += 1
    if is_dry { dry += 1 }
    if asked == max_witnesses { break }
  }

  dry * 2 > asked
}

// Nets on the same pipe are only asked if no others can say. With `is_strict`, a neighbor has to
// have been reliable all through the span, and not just now.
fn expected_of(watches: [Watch], watch: Watch, span: Span, is_strict: Bool = false) -> Catch? {
  claim if result is some(expected) {
    any pairing in watch.pairings { pairing.expects_at_least(watches, span, expected.least) }
  }

  claim if result?.most is some(most) {
    any pairing in watch.pairings { pairing.expects_at_most(watches, span, most, is_strict) }
  }

  for is_connected in [false, true] {
    var opinions = List<Catch>()
    for pairing in watch.pairings {
      invariant every opinion in opinions {
        any asked in watch.pairings { asked.expects_at_least(watches, span, opinion.least) }
      }

      invariant every opinion in opinions {
        if opinion.most is some(most) {
          any asked in watch.pairings { asked.expects_at_most(watches, span, most, is_strict) }
        }
      }

      if pairing.is_connected != is_connected or pairing.baseline.usual is none { continue }
      witness = watches[pairing.other]
      if not witness.track.is_reliable() { continue }
      if is_strict and not witness.track.is_reliable_since(span.start) { continue }
      caught = witness.gauge.during(span) else continue
      opinions.push(pairing.baseline.expected(caught) else panic("the baseline has been learned"))
      if opinions.size == max_witnesses { break }
    }

    if not opinions.is_empty() { return verdict.consensus(opinions) }
  }

  none
}

// The longer a span is, the less it matters that its ends fall between the neighbors' readings.
fn find_sure_since(watches: [Watch], period: PeriodId, judged: Verdict) -> Day? {
  claim if judged is :short and result is some(start) {
    end = watches[period.net].gauge.marks[period.reading].day
    start < end and is_convicted(watches, watches[period.net], Span { start, end })
  }

  claim if judged is not :short and result is some(start) {
    end = watches[period.net].gauge.marks[period.reading].day
    judged is :usual
      and start < end
      and reaches(70, watches, watches[period.net], Span { start, end }, is_strict: false)
  }

  if judged is not :short and judged is not :usual { return none }

  watch = watches[period.net]
  for first in reverse 0..period.reading {
    span = watch.gauge.span(first, period.reading)
    own = watch.caught(span)
    expected = try expected_of(watches, watch, span)
    if judged is :short {
      if verdict.is_surely_short(own, expected, watch.climate.dry_limit(span)) { return span.start }
      if own.most is none { break }
    } else {
      if verdict.is_surely_sound(own, expected) { return span.start }
      if expected.most is none { break }
    }

    if span.days() >= look_back_days { break }
  }

  none
}

fn find_usual_since(watches: [Watch], period: PeriodId, judged: Verdict) -> Day? {
  claim if result is some(start) {
    end = watches[period.net].gauge.marks[period.reading].day
    start < end and reaches(85, watches, watches[period.net], Span { start, end }, is_strict: true)
  }

  watch = watches[period.net]

  // A low reading after a usual one can still complete the neighbors' period.
  if judged is not :usual and watch.track.checks.last()?.verdict is not some(:usual) { return none }

  for first in reverse 0..period.reading {
    span = watch.gauge.span(first, period.reading)
    is_repaired = watch.first_repair is some(day) and day <= span.start
    if not is_repaired and not watch.track.is_faulty() { break }

    expected = try expected_of(watches, watch, span, is_strict: true)
    if verdict.is_surely_usual(watch.caught(span), expected) { return span.start }
    if expected.most is none or span.days() >= look_back_days { break }
  }

  none
}
