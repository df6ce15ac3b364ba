// Tells whether a net was low, which is under its usual yield, with or without a fault. A lesson
// from such a time would have the wrong ratio.
part of survey

// How long a net has to average under its usual yield for that to be more than chance.
const low_spell_days = 28

// Whether it was low in this time, or in the last period of it. That may be the start of a low
// spell, or only come from mismatched days.
fn Watch.looked_low(self, span: Span) -> Bool {
  checks = checks_in(@track.checks, span)
  Tally.of(checks).grade() is not :usual or checks.last()?.verdict is some(:short | :below)
}

// Whether it was in a low spell at some reading in this time.
fn Watch.stayed_low(self, span: Span) -> Bool {
  fresh = @track.checks_since_fresh_start()
  checks_in(@track.checks, span).any(latest => {
    ends_in_low_spell(fresh[..count_begun(fresh, latest.span.end)])
  })
}

// Whether it may have been low unseen: it had a usual yield, but no grade for some of this time.
fn Watch.went_ungraded(self, span: Span) -> Bool {
  checks_in(@track.checks, span).any(checked => checked.verdict is :minimum | :no_neighbor)
}

// Whether the neighbors that can judge this time show it to be low: certainly, or else by a low
// spell up to its latest reading.
fn Watch.is_known_low(self, watches: [Watch], span: Span) -> Bool {
  expected = expected_of(watches, self, span) else return false
  verdict.grade(@caught(span).likely, expected.least) is not :usual
    or ends_in_low_spell(@track.checks_since_learning())
}

// Whether the last four graded weeks are low on average. That shows a low spell through mismatched
// days, and through the odd usual reading.
fn ends_in_low_spell(checks: [Check]) -> Bool {
  recent = Tally.of_latest(checks, low_spell_days)
  recent.days >= low_spell_days and recent.grade() is not :usual
}

// The checks of the periods that share a day with this time.
fn checks_in(checks: [Check], span: Span) -> [Check] {
  until = checks[..count_begun(checks, span.end)]
  before = until.find_last_where(checked => checked.span.end <= span.start) else return until
  until[before + 1..]
}

// How many of these checks began before this day. It's usually recent, so this looks from the end.
fn count_begun(checks: [Check], day: Day) -> Size {
  latest = checks.find_last_where(checked => checked.span.start < day) else return 0
  latest + 1
}
