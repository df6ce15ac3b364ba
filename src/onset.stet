// Finds the dry spell that a net's readings may begin with. Replayed in order, its trickle would
// pass for ordinary fog, so this looks ahead to the fog that came later.
import ./gauge { Gauge }
import ./history { Net }
import ./streak { Check }
import ./units { Day, Liters, Span }
import ./verdict { Climate, least_daily_fog }

// A dry start yields under a quarter of later fog. That's less than the third of `Climate`, because
// it's measured against the best lasting fog and not the ordinary.
const fog_factor = 4

// Lasting fog is more than one freak period: three readings that cover twelve days, in four weeks.
const lasting_readings = 3
const lasting_days = 12
const window_days = 28

fn is_trickle(daily: Liters, fog: Liters) -> Bool { daily * fog_factor < fog }

// `best_fog` is the highest daily catch that the net had in lasting fog, from this period on.
type Period { span: Span, daily: Liters, best_fog: Liters = 0 }

fn Period.is_dry(self) -> Bool { is_trickle(@daily, @best_fog) }

// The highest daily catch that lasted, in the first four weeks of these periods. Those with no
// water are passed over, as they are in a run of short readings.
fn lasting_fog(periods: [Period]) -> Liters {
  var window = List<Period>(), days = 0
  for period in periods {
    if days >= window_days and window.size >= lasting_readings { break }
    if period.daily < least_daily_fog { continue }
    window.push(period)
    days += period.span.days()
  }

  var covered = 0
  window.sort_by(period => -period.daily.units)
  for at, period in window {
    covered += period.span.days()
    if at + 1 >= lasting_readings and covered >= lasting_days { return period.daily }
  }

  0
}

// A relearned net may have changed in size, so it has a list of periods for each of its lives.
fn lives_of(net: Net) -> List<List<Period>> {
  source = Gauge(net.tank)
  var lives = List.filled(net.relearn_dates.size + 1, List<Period>())
  for at in 1..source.marks.size {
    span = source.span(at - 1, at)
    daily = span.per_day(source.marks[at].liters - source.marks[at - 1].liters)
    life = net.relearn_dates.count(date => date.day_number() < span.end)
    lives[life].push(Period { span, daily })
  }

  for edit periods in lives {
    var best: Liters = 0
    for at in reverse 0..periods.size {
      if periods[at].daily > best { best = max(best, lasting_fog(periods[at..])) }
      periods[at].best_fog = best
    }
  }

  lives
}

// For each day, how many more nets found the next 24 hours dry than didn't.
pub type Weather { dry_votes: Map<Day, Int> }

pub fn Weather.new(nets: [Net]) -> Weather {
  var dry_votes = Map<Day, Int>()
  for net in nets {
    for life, periods in lives_of(net) {
      // A net that's gone may have missed the fog, so it can't deny that a day was dry.
      is_gone = net.setup.is_retired or life < net.relearn_dates.size
      for period in periods {
        vote = if period.is_dry() { 1 } else if is_gone { 0 } else { -1 }
        for day in period.span.start..period.span.end { dry_votes.get_or_insert(day, 0) += vote }
      }
    }
  }

  Weather { dry_votes }
}

// Nothing is learned about a net until this day, and then its climate starts as this one.
pub data DryStart { until: Day, climate: Climate }

// The dry start of a net that has been relearned `life` times, if it had one.
pub fn Weather.dry_start(self, net: Net, life: Size) -> DryStart? {
  periods = lives_of(net)[life]

  // By the last day of the net's first period, those that went up with it are being read too.
  start = (try periods.first()).span.end - 1
  var until = start
  while @dry_votes.get(until) is some(votes) and votes > 0 { until += 1 }
  if until == start { return none }

  // The period that ends the spell may be a freak, so the climate starts from lasting fog.
  for at, period in periods {
    if period.span.end <= until or period.is_dry() { continue }
    fog = lasting_fog(periods[at..])
    if not is_trickle(fog, period.best_fog) {
      return DryStart { until, climate: Climate.of(fog, window_days) }
    }
  }

  DryStart { until, climate: Climate() }
}

// Whether a shortfall came with fog that may yet show all before it to have been a dry start. A
// shortfall can be established sooner than lasting fog, so it waits while that fog is under four
// weeks old. `checks` are all of the net's since it was put up or relearned.
pub fn may_be_first_fog(checks: [Check], shortfall: Span) -> Bool {
  var wettest: Liters = 0, liters: Liters = 0, days = 0
  for check in checks {
    if check.verdict is :learning or shortfall.end - check.span.start > window_days {
      due = check.expected else check.caught
      wettest = max(wettest, check.span.per_day(due))
      liters += due
      days += check.span.days()
    }
  }

  if days == 0 { return false }
  average = liters.div(days, :floor)
  fog = checks
    .filter(check => check.span.start >= shortfall.start)
    .filter_map(check => check.expected.map(expected => check.span.per_day(expected)))
  fog.count(daily => daily > wettest and is_trickle(average, daily)) > 1
}
