// Finds the dry spell that a net's readings may begin with. Replayed in order, its trickle would
// pass for ordinary fog, so this looks ahead to the fog that came later.
part proofs/onset

import ./gauge { Gauge }
import ./history { Net, NetId }
import ./units { Day, Liters, Span }
import ./verdict { Climate, least_daily_fog }

// A dry start yields under a quarter of later fog. That's less than the third of `Climate`, because
// it's measured against the best lasting fog and not the ordinary.
const fog_factor = 4

// Lasting fog is more than one freak period: three readings that cover twelve days, in four weeks.
const lasting_readings = 3
const lasting_days = 12
const lasting_window_days = 28

// After a dry start, a net's ordinary catch begins as if it had had this many days of lasting fog.
const first_climate_days = 28

// A net whose readings end this long before another's may have left before the real fog came.
const left_early_days = 28

pub fn is_trickle(daily: Liters, fog: Liters) -> Bool { daily * fog_factor < fog }

fn could_last(readings: Int, days: Int) -> Bool {
  readings >= lasting_readings and days >= lasting_days
}

// `best_fog` is the highest daily catch that the net had in lasting fog, from this period on.
type FogPeriod { span: Span, daily: Liters, is_minimum: Bool, best_fog: Liters = 0 }
  where daily >= 0

fn FogPeriod.is_dry(self) -> Bool { is_trickle(@daily, @best_fog) }

// The highest daily catch that lasted, in the first four weeks of these periods. Those with no
// water are passed over, as they are in a run of short readings.
fn lasting_fog(periods: [FogPeriod]) -> Liters {
  // One wet period is never lasting fog, however long it is, and nor are two.
  claim result == 0 or is_lasting(result.units, periods)

  var window = List<FogPeriod>(), days = 0
  for at, period in periods {
    invariant every fog: Int {
      wet_count(fog, window) <= wet_count(fog, periods[..at])
        and wet_days(fog, window) <= wet_days(fog, periods[..at])
    }

    if days >= lasting_window_days and window.size >= lasting_readings { break }
    if period.daily < least_daily_fog { continue }
    window.push(period)
    days += period.span.days()
  }

  var covered = 0
  window.sort_by(period => -period.daily.units)
  for at, period in window {
    invariant covered == window[..at].sum(done => done.span.end - done.span.start)

    covered += period.span.days()
    prove every wetter in window[..at + 1] { wetter.daily >= period.daily }
    prove wet_count(period.daily.units, window[..at + 1]) == at + 1
    prove wet_days(period.daily.units, window[..at + 1]) == covered
    prove wet_count(period.daily.units, window) >= at + 1
    prove wet_days(period.daily.units, window) >= covered
    if could_last(at + 1, covered) { return period.daily }
  }

  0
}

// A relearned net may have changed in size, so it begins a new life. A life is gone if the net has
// since been retired or relearned.
type Life { periods: List<FogPeriod>, gauge: Gauge, is_gone: Bool }

fn lives_of(net: Net) -> List<Life> {
  claim every life in result { looks_ahead_to_lasting_fog(life.periods) }

  source = Gauge(net.tank)
  relearns = net.relearn_dates.size
  var lives = List.filled_by(relearns + 1, at => {
    Life { periods: [], gauge: source, is_gone: net.setup.is_retired or at < relearns }
  })

  for at in 1..source.marks.size {
    span = source.span(at - 1, at)
    daily = span.per_day(source.marks[at].liters - source.marks[at - 1].liters)
    life = net.relearn_dates.count(date => date.day_number() < span.end)
    is_minimum = source.marks[at].minimums > source.marks[at - 1].minimums
    lives[life].periods.push(FogPeriod { span, daily, is_minimum })
  }

  for edit life in lives { look_ahead(edit life.periods) }
  lives
}

// Sets each period's `best_fog`.
fn look_ahead(edit periods: List<FogPeriod>) {
  claim looks_ahead_to_lasting_fog(periods)

  var best: Liters = 0
  for at in reverse 0..periods.size {
    invariant every done in at..periods.size {
      periods[done].best_fog == 0 or is_lasting(periods[done].best_fog.units, periods[done..])
    }

    if periods[at].daily > best { best = max(best, lasting_fog(periods[at..])) }
    prove best == 0 or is_lasting(best.units, periods[at..])
    periods[at].best_fog = best
  }
}

// `is_dry` says of each day whether the 24 hours after it were dry. A day is left out if no net
// could tell.
pub type Weather { lives: List<List<Life>>, is_dry: Map<Day, Bool> }

pub fn Weather.new(nets: [Net]) -> Weather {
  // No day is taken for dry unless lasting fog showed it.
  claim every day, is_dry in result.is_dry {
    if is_dry { has_trickle_on(day, nets) }
  }

  // Each net's dry starts are found from its own readings.
  claim result.lives == nets.map(net => lives_of(net))

  lives = nets.map(net => lives_of(net))
  var is_dry = Map<Day, Bool>()
  for span in spans_between_readings(nets) {
    invariant every day, was_dry in is_dry {
      if was_dry { has_trickle_on(day, nets) }
    }

    voters = voters_on(span, lives)
    if voters.is_empty() { continue }
    outcome = is_voted_dry(voters)
    for day in span.start..span.end { is_dry[day] = outcome }
  }

  Weather { lives, is_dry }
}

// No tank was read inside any of these, so one vote does for all of its days.
fn spans_between_readings(nets: [Net]) -> List<Span> {
  var reading_days = Set<Day>()
  for net in nets {
    reading_days.extend(net.tank.readings.map(reading => reading.day()))
  }

  days = reading_days.keys().sorted()
  List.filled_by(max(days.size - 1, 0), at => Span { start: days[at], end: days[at + 1] })
}

// A life that can tell whether some time was dry, with its periods from that time on.
type Voter { life: read Life, periods: [FogPeriod] } where periods.size > 0

fn voters_on(span: Span, lives: [List<Life>]) -> List<Voter> {
  claim every voter in result {
    voter.can_tell(span) and any of_net in lives { of_net.has(voter.life) }
  }

  var voters = List<Voter>()
  for of_net in lives {
    for life in of_net {
      if life.voter_on(span) is some(voter) { voters.push(voter) }
    }
  }

  voters
}

fn Life.voter_on(self, span: Span) -> Voter? {
  claim if result is some(voter) { voter.life == self and voter.can_tell(span) }

  periods = @periods[@periods.partition_point(period => period.span.end < span.end)..]
  current = try periods.first()
  if span.start < current.span.start { return none }

  // A tank that spilled or leaked can show fog, but not the lack of it.
  if current.is_minimum and current.is_dry() { none } else { Voter { life: self, periods } }
}

fn Voter.found_dry(self) -> Bool { @periods[0].is_dry() }

fn Voter.last_read(self) -> Day { @periods[@periods.size - 1].span.end }

// A time is dry if more nets found it so than didn't. But it takes later fog to find that, so one
// that's gone only counts against it if it was read in that fog.
fn is_voted_dry(voters: [Voter]) -> Bool {
  claim if result { voters.any(voter => voter.found_dry()) }

  dry = voters.filter(voter => voter.found_dry())
  against = voters.filter(voter => not voter.found_dry())

  // Finding the later fog is slow, so that's skipped if those that are gone can't tip the vote.
  if dry.size <= against.count(voter => not voter.life.is_gone) { return false }
  if dry.size > against.size { return true }

  fogs = later_fogs(dry)
  dry.size > against.count(voter => {
    not voter.life.is_gone or fogs.any(fog => voter.was_read_in(fog))
  })
}

// The fog that showed each of these nets a dry time. One that left long before the others is passed
// over, since it may have taken a trickle for fog.
fn later_fogs(dry: [Voter]) -> List<List<Span>> {
  last = dry.map(voter => voter.last_read()).max() else return []
  stayed = dry.filter(voter => last - voter.last_read() <= left_early_days)
  stayed.map(voter => later_fog(voter.periods))
}

// Whether this daily catch shows the period to have been dry, and isn't just a larger trickle.
fn FogPeriod.is_shown_dry_by(self, fog: Liters) -> Bool {
  is_trickle(@daily, fog) and not is_trickle(fog, @best_fog)
}

// The wet periods of the earliest lasting fog that shows the first of these to have been dry.
fn later_fog(periods: [FogPeriod]) -> List<Span> {
  dry = periods[0]
  var wet = List<Span>()
  for at, period in periods {
    if not dry.is_shown_dry_by(period.daily) { continue }
    if wet.is_empty() and not dry.is_shown_dry_by(lasting_fog(periods[at..])) { continue }
    wet.push(period.span)
    if could_last(wet.size, wet.sum(span => span.days())) { return wet }
  }

  panic("a dry period has lasting fog after it")
}

// Whether it was read enough in this fog for a rise of its own to have shown.
fn Voter.was_read_in(self, fog: [Span]) -> Bool {
  until = @last_read()

  // It was read until the fog had lasted, and often enough to have lasting fog of its own.
  in_fog = @periods[@periods.partition_point(period => period.span.start < fog[0].end)..]
  if until >= fog[fog.size - 1].end and in_fog.first() is some(first) {
    if could_last(in_fog.size, until - first.span.start) { return true }
  }

  // Otherwise it has to be certain that it didn't rise, or a net that left as the fog came in would
  // deny any dry start.
  fog.any(wet => {
    wet.end <= until
      and @life.gauge.during(wet)?.most is some(most)
      and not is_trickle(@periods[0].daily, wet.per_day(most))
  })
}

// Nothing is learned about a net until this day, and then its climate starts as this one.
pub data DryStart { until: Day, climate: Climate }

// The dry start of a net that has been relearned `life` times, if it had one.
pub fn Weather.dry_start(self, net: NetId, life: Size) -> DryStart? {
  // It ends with the last day of a spell that the nets found dry.
  claim if result is some(dry) { @is_dry_on(dry.until - 1) and not @is_dry_on(dry.until) }

  periods = @lives[net][life].periods

  // By the last day of the net's first period, those that went up with it are being read too.
  start = (try periods.first()).span.end - 1
  var until = start
  last = try @is_dry.keys().max()
  for day in start..last + 1 {
    invariant until == start or @is_dry_on(until - 1)
    invariant until == day or not @is_dry_on(until)

    is_dry = @is_dry.get(day) else continue
    if not is_dry { break }
    until = day + 1
  }

  if until == start { return none }

  // The period that ends the spell may be a freak, so the climate starts from lasting fog.
  for at, period in periods {
    if period.span.end <= until or period.is_dry() { continue }
    fog = lasting_fog(periods[at..])
    if not is_trickle(fog, period.best_fog) {
      return DryStart { until, climate: Climate.of(fog, first_climate_days) }
    }
  }

  DryStart { until, climate: Climate() }
}
