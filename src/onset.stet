// Finds the dry spell that a net's readings may begin with. Replayed in order, its trickle would
// pass for ordinary fog, so this looks ahead to the fog that came later.
part proofs/onset

import ./gauge { Gauge }
import ./history { Net }
import ./units { Day, Liters, Span }
import ./verdict { Climate, least_daily_fog }

// A dry start yields under a quarter of later fog. That's less than the third of `Climate`, because
// it's measured against the best lasting fog and not the ordinary.
const fog_factor = 4

// Lasting fog is more than one freak period: three readings that cover twelve days, in four weeks.
const lasting_readings = 3
const lasting_days = 12
const window_days = 28

pub fn is_trickle(daily: Liters, fog: Liters) -> Bool { daily * fog_factor < fog }

fn could_last(readings: Int, days: Int) -> Bool {
  readings >= lasting_readings and days >= lasting_days
}

// `best_fog` is the highest daily catch that the net had in lasting fog, from this period on.
type FogPeriod { span: Span, daily: Liters, is_minimum: Bool, best_fog: Liters = 0 }
  where daily >= 0

fn FogPeriod.is_dry(self) -> Bool { is_trickle(@daily, @best_fog) }

// The highest daily catch that lasted, in the first four weeks of these periods. Those with no
// water are passed over, as they are in a run of short readings.
fn lasting_fog(periods: [FogPeriod]) -> Liters {
  // One wet period is never lasting fog, however long it is, and nor are two.
  claim result == 0 or is_lasting(result.units, periods)

  var window = List<FogPeriod>(), days = 0
  for at, period in periods {
    invariant every fog: Int {
      wet_count(fog, window) <= wet_count(fog, periods[..at])
        and wet_days(fog, window) <= wet_days(fog, periods[..at])
    }

    if days >= window_days and window.size >= lasting_readings { break }
    if period.daily < least_daily_fog { continue }
    window.push(period)
    days += period.span.days()
  }

  var covered = 0
  window.sort_by(period => -period.daily.units)
  for at, period in window {
    invariant covered == window[..at].sum(done => done.span.end - done.span.start)

    covered += period.span.days()
    prove every wetter in window[..at + 1] { wetter.daily >= period.daily }
    prove wet_count(period.daily.units, window[..at + 1]) == at + 1
    prove wet_days(period.daily.units, window[..at + 1]) == covered
    prove wet_count(period.daily.units, window) >= at + 1
    prove wet_days(period.daily.units, window) >= covered
    if could_last(at + 1, covered) { return period.daily }
  }

  0
}

// A relearned net may have changed in size, so it has a list of periods for each of its lives.
fn lives_of(net: Net) -> List<List<FogPeriod>> {
  claim every periods in result { looks_ahead_to_lasting_fog(periods) }

  source = Gauge(net.tank)
  var lives = List.filled(net.relearn_dates.size + 1, List<FogPeriod>())
  for at in 1..source.marks.size {
    span = source.span(at - 1, at)
    daily = span.per_day(source.marks[at].liters - source.marks[at - 1].liters)
    life = net.relearn_dates.count(date => date.day_number() < span.end)
    is_minimum = source.marks[at].minimums > source.marks[at - 1].minimums
    lives[life].push(FogPeriod { span, daily, is_minimum })
  }

  for edit periods in lives { look_ahead(edit periods) }
  lives
}

// Sets each period's `best_fog`.
fn look_ahead(edit periods: List<FogPeriod>) {
  claim looks_ahead_to_lasting_fog(periods)

  var best: Liters = 0
  for at in reverse 0..periods.size {
    invariant every done in at..periods.size {
      periods[done].best_fog == 0 or is_lasting(periods[done].best_fog.units, periods[done..])
    }

    if periods[at].daily > best { best = max(best, lasting_fog(periods[at..])) }
    prove best == 0 or is_lasting(best.units, periods[at..])
    periods[at].best_fog = best
  }
}

// For each day, how many more nets found the next 24 hours dry than didn't. A day is left out if
// none could tell.
pub type Weather { dry_votes: Map<Day, Int> }

pub fn Weather.new(nets: [Net]) -> Weather {
  // No day is taken for dry unless lasting fog showed it.
  claim every day, votes in result.dry_votes { votes <= 0 or has_trickle_on(day, nets) }

  var dry_votes = Map<Day, Int>(), lives = List<Life>()
  for net in nets {
    for life, periods in lives_of(net) {
      // A net that's gone may have missed the fog, so whether it can deny a dry day is left for
      // later.
      is_gone = net.setup.is_retired or life < net.relearn_dates.size
      for period in periods {
        // A tank that spilled or leaked can show fog, but not the lack of it.
        if period.is_minimum and period.is_dry() { continue }
        vote = if period.is_dry() { 1 } else if is_gone { 0 } else { -1 }
        for day in period.span.start..period.span.end {
          prove vote <= 0 or is_trickle_on(day, periods)
          prove vote <= 0 or has_trickle_on(day, nets)
          dry_votes.get_or_insert(day, 0) += vote
        }
      }

      lives.push(Life { periods, gauge: Gauge(net.tank), is_gone })
    }
  }

  for day, edit votes in dry_votes {
    if votes > 0 { votes -= denials_of_the_gone(lives, day) }
  }

  Weather { dry_votes }
}

// One of a net's lives. It's gone if the net has since been retired or relearned.
type Life { periods: List<FogPeriod>, gauge: Gauge, is_gone: Bool }

// Its periods from the one that has the 24 hours after this day, if it was being read then.
fn Life.from(self, day: Day) -> [FogPeriod]? {
  rest = @periods[@periods.partition_point(period => period.span.end <= day)..]
  if rest.first() is some(period) and period.span.start <= day { rest } else { none }
}

// How many nets that are gone didn't find this day dry, though they were read in the later fog of
// one that did.
fn denials_of_the_gone(lives: [Life], day: Day) -> Size {
  if not lives.any(life => life.doubts(day)) { return 0 }

  // One that left long before the others may have taken a trickle for that fog.
  last = lives.filter_map(life => last_read(try life.dry_from(day))).max() else return 0
  fogs = lives.filter_map(life => {
    periods = try life.dry_from(day)
    if last - last_read(periods) > window_days { none } else { later_fog(periods) }
  })

  lives.count(life => life.doubts(day) and fogs.any(fog => life.saw_no_rise(day, fog)))
}

fn last_read(periods: [FogPeriod]) -> Day { periods[periods.size - 1].span.end }

// The same as `from`, if it found this day dry.
fn Life.dry_from(self, day: Day) -> [FogPeriod]? {
  periods = try @from(day)
  if periods[0].is_dry() and not periods[0].is_minimum { periods } else { none }
}

fn Life.doubts(self, day: Day) -> Bool {
  @is_gone and @from(day) is some(periods) and not periods[0].is_dry()
}

// Whether this daily catch shows the period to have been dry, and isn't just a larger trickle.
fn FogPeriod.is_shown_dry_by(self, fog: Liters) -> Bool {
  is_trickle(@daily, fog) and not is_trickle(fog, @best_fog)
}

// The wet periods of the earliest lasting fog that shows the first of these to have been dry.
fn later_fog(periods: [FogPeriod]) -> List<Span> {
  dry = periods[0]
  var wet = List<Span>()
  for at, period in periods {
    if not dry.is_shown_dry_by(period.daily) { continue }
    if wet.is_empty() and not dry.is_shown_dry_by(lasting_fog(periods[at..])) { continue }
    wet.push(period.span)
    if could_last(wet.size, wet.sum(span => span.days())) { return wet }
  }

  panic("a dry period has lasting fog after it")
}

// Whether this fog had its chance to show the net's own catch on this day to be a trickle.
fn Life.saw_no_rise(self, day: Day, fog: [Span]) -> Bool {
  periods = @from(day) else panic("the net was being read")
  until = last_read(periods)

  // It was read until the fog had lasted, and often enough to have lasting fog of its own.
  in_fog = periods[periods.partition_point(period => period.span.start < fog[0].end)..]
  if until >= fog[fog.size - 1].end and in_fog.first() is some(first) {
    if could_last(in_fog.size, until - first.span.start) { return true }
  }

  // Otherwise it has to be certain, or a net that left as the fog came in would deny any dry start.
  fog.any(wet => {
    wet.end <= until
      and @gauge.during(wet)?.most is some(most)
      and not is_trickle(periods[0].daily, wet.per_day(most))
  })
}

// Nothing is learned about a net until this day, and then its climate starts as this one.
pub data DryStart { until: Day, climate: Climate }

// The dry start of a net that has been relearned `life` times, if it had one.
pub fn Weather.dry_start(self, net: Net, life: Size) -> DryStart? {
  // It ends with the last day of a spell that the nets found dry.
  claim if result is some(dry) { @is_dry_on(dry.until - 1) and not @is_dry_on(dry.until) }

  periods = lives_of(net)[life]

  // By the last day of the net's first period, those that went up with it are being read too.
  start = (try periods.first()).span.end - 1
  var until = start
  last = try @dry_votes.keys().max()
  for day in start..last + 1 {
    invariant until == start or @is_dry_on(until - 1)
    invariant until == day or not @is_dry_on(until)

    votes = @dry_votes.get(day) else continue
    if votes <= 0 { break }
    until = day + 1
  }

  if until == start { return none }

  // The period that ends the spell may be a freak, so the climate starts from lasting fog.
  for at, period in periods {
    if period.span.end <= until or period.is_dry() { continue }
    fog = lasting_fog(periods[at..])
    if not is_trickle(fog, period.best_fog) {
      return DryStart { until, climate: Climate.of(fog, window_days) }
    }
  }

  DryStart { until, climate: Climate() }
}
