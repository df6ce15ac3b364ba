// Tells a lasting change in a net's yield from an odd reading.
import ./units { Day, Liters, Span }
import ./verdict { Verdict }

// The verdict on the period between two of a net's readings.
pub data Check {
  span: Span,
  caught: Liters,
  is_minimum: Bool = false,
  is_thin: Bool = false,  // Whether it's under a third of the net's ordinary catch.
  expected: Liters? = none,
  verdict: Verdict,

  // The latest day from which the readings up to this one show, whichever days the fog came on,
  // that a net which looks short was short, or that one which looks usual wasn't.
  sure_since: Day? = none,

  // Likewise, the latest from which they show its usual yield. It's only looked for if the net has
  // a fault or has been repaired.
  usual_since: Day? = none,
}

// The sum of the checks that could be measured.
pub data Tally { checks: Int = 0, days: Int = 0, caught: Liters = 0, expected: Liters = 0 }

pub fn Tally.add(edit self, check: Check) {
  if not check.verdict.is_measured { return }
  @checks += 1
  @days += check.span.days()
  @caught += check.caught
  @expected += (check.expected else panic("a measured check has an expected yield"))
}

pub fn Tally.of(checks: [Check]) -> Tally {
  var tally = Tally {}
  for check in checks { tally.add(check) }
  tally
}

// The fewest of the latest checks that cover this many days, or all if they cover fewer.
pub fn Tally.of_latest(checks: [Check], days: Int) -> Tally {
  var tally = Tally {}
  for check in reverse checks {
    if tally.days >= days { break }
    tally.add(check)
  }

  tally
}

pub fn Tally.lost(self) -> Liters { max(@expected - @caught, 0) }

pub fn Tally.grade(self) -> Verdict { verdict.grade(@caught, @expected) }

pub table Trend | verdict: Verdict {
  shortfall     | :short
  recovery      | :usual
}

fn Check.shows_since(self, trend: Trend) -> Day? {
  match trend {
    :shortfall => if @verdict is :short { @sure_since } else { none }
    :recovery => @usual_since
  }
}

// Checks in a row which, taken together, show a trend.
pub data Run {
  since: Day,
  tally: Tally = Tally {},
  readings: Size = 0,                     // How many of the checks show the trend by themselves.
  sure_spans: Size = 0,                   // How many spans that don't overlap surely show it.
  sure_until: Day,                        // Where the last of those ends.
  last_two: (Day?, Day?) = (none, none),  // When the latest two of `readings` began.
  pause: Tally = Tally {},                // The checks after the latest of them.
  waiting_since: Day? = none,             // When it would have opened a fault, but for new fog.
}

fn Run.count(edit self, reading: Span, shown_since: Day?) {
  @readings += 1
  @pause = Tally {}
  @last_two = (@last_two.1, reading.start)
  if shown_since is some(start) and start >= @sure_until {
    @sure_spans += 1
    @sure_until = reading.end
  }
}

// One bad reading can make a long span surely short, but it can't be in two. Where reading days
// never line up, a second span could take months, so four weeks will do instead.
fn Run.establishes(self, trend: Trend, shown_since: Day, today: Day) -> Bool {
  if shown_since < @since { return false }

  days = today - @since
  match trend {
    :shortfall => @readings >= 3 and days >= 7 and (@sure_spans >= 2 or days >= 28)

    // Two usual readings have to be borne out, either one by one or together.
    :recovery =>
      @readings >= 2 and (@sure_spans >= 2 or @last_two.0 is some(day) and shown_since <= day)
  }
}

pub data Streak { trend: Trend, run: Run? = none }

// Adds the net's next check. Returns the run if this check establishes the trend.
pub fn Streak.add(edit self, check: Check) -> Run? {
  // A period that can't be measured neither establishes a trend nor counts toward one.
  claim if not check.verdict.is_measured { result is none and self == old self }

  // A shortfall takes two earlier readings, a week, and certainty.
  claim if @trend is :shortfall and result is some(established) {
    check.verdict is :short
      and old @run is some(earlier)
      and earlier.readings >= 2
      and check.span.end - established.since >= 7
      and check.sure_since is some(day)
      and day >= established.since
  }

  // A recovery takes two usual readings, and certainty of the usual yield within the run.
  claim if @trend is :recovery and result is some(established) {
    established.readings >= 2 and check.usual_since is some(day) and day >= established.since
  }

  claim if @run is some(now) {
    now.readings
      <= ((old @run)?.readings else 0) + if check.verdict == @trend.verdict { 1 } else { 0 }
  }

  // A run begins with one of its own checks, and is what's returned.
  claim if @run is some(now) { now.since == ((old @run)?.since else check.span.start) }
  claim result is none or result == @run

  if not check.verdict.is_measured { return none }

  var run = @run else Run { since: check.span.start, sure_until: check.span.start }
  run.tally.add(check)
  run.pause.add(check)
  if check.verdict == @trend.verdict {
    run.count(check.span, check.shows_since(@trend))
  } else {
    // A verdict that isn't sure may only come from mismatched days, so the run can outweigh it.
    is_sure = check.sure_since is some(sure) and sure >= run.since

    // But one wrong number could outweigh any, so a week of usual yield ends a shortfall too.
    has_passed = @trend is :shortfall and run.pause.days >= 7 and run.pause.grade() is :usual
    if is_sure or has_passed or run.tally.grade() != @trend.verdict {
      @run = none
      return none
    }
  }

  @run = run
  shown_since = try check.shows_since(@trend)
  if run.establishes(@trend, shown_since, check.span.end) { run } else { none }
}
