// Goes through the history day by day, judging each reading and then learning from it.
part judging, learning, low_spells, proofs/replay_rules, proofs/survey, proofs/weather

import ./baseline { Baseline, Ratio, million }
import ./gauge { Catch, Gauge }
import ./history { History, Net, NetId }
import ./neighbors
import ./onset { DryStart, Weather }
import ./streak { Check, Tally }
import ./tank { Reading }
import ./track { Track }
import ./units { Day, Liters, Span }
import ./verdict { Climate, Verdict }

// Returns each net's track, in the order of `known.nets`.
pub fn of(known: History) -> List<Track> {
  // Each reading but the first is judged once, by its own liters.
  claim result.size == known.nets.size and every id, followed in result {
    readings = known.nets[id].tank.readings
    followed.checks.size >= readings.size - 1 and are_checks_of(readings, followed.checks)
  }

  // No weather opens a fault on sound nets, whichever days they're read on.
  claim every fog: Fog {
    if fog.explains(known.nets) {
      every followed in result { followed.faults.is_empty() }
    }
  }

  // Every check is one that `judge` has shown to be founded.
  claim never uses Track.add except [judge]

  replay(known, Weather(known.nets)).map(watch => watch.track)
}

fn replay(known: History, weather: Weather) -> List<Watch> {
  claim are_watches_of(known.nets, result)
  claim every watch in result { watch.track.checks.size >= watch.gauge.marks.size - 1 }

  // Even in hindsight, nothing has been learned from a dry start, an overflow or a faulty period.
  claim is_fairly_learned(result)
  claim every id, watch in result { ends_dry_start(watch.dry_until, known.nets, id, weather) }
  claim every fog: Fog {
    if fog.explains(known.nets) { has_no_sure_shortfall(result) }
  }

  var watches = List.filled_by(known.nets.size, id => Watch(known, id, weather))
  var pending = all_restarts(known, weather)
  all = all_periods(watches)
  days = all.chunks_by(period => period.end)
  spec first = watches
  for day, periods in days {
    invariant carries_on(first, watches) and are_judged(watches, days[..day])
    invariant is_fairly_learned(watches)
    invariant are_restarts_of(known.nets, weather, pending)
    invariant every id, watch in watches {
      ends_dry_start(watch.dry_until, known.nets, id, weather)
    }

    invariant every fog: Fog {
      if fog.explains(known.nets) { has_no_sure_shortfall(watches) }
    }

    restart_before(edit watches, edit pending, periods[0].end)
    spec unjudged = watches
    judge(edit watches, periods)
    prove every fog: Fog {
      if fog.explains(known.nets) { has_no_sure_shortfall(watches) }
    } by {
      sound_day_convicts_nobody(known.nets, fog, unjudged, watches)
    }

    spec judged = watches
    prove are_judged(judged, days[..day + 1])
    for period in periods {
      invariant has_only_learned(judged, watches) and is_fairly_learned(watches)

      proof day_is_complete(first, judged, all, day, period)
      learn(edit watches, period)
    }
  }

  proof no_period_is_dropped(all)
  proof listed_are_judged(first, watches, all, Int.max_value())
  restart_before(edit watches, edit pending, Int.max_value())
  watches
}

// A day's readings are all judged before any takes effect, so their order doesn't matter.
fn judge(edit watches: List<Watch>, periods: [PeriodId]) {
  proved require is_fairly_learned(watches)

  claim carries_on(old watches, watches) and is_fairly_learned(watches)
  claim expect_the_same(old watches, watches)
  claim every period in periods { is_judged(watches, period) }
  claim adds_founded_checks(old watches, watches)

  checks = periods.map(period => check(watches, period))

  for at, period in periods {
    invariant carries_on(old watches, watches) and is_fairly_learned(watches)

    spec earlier = watches
    watches[period.net].add(period.reading, checks[at])
    proof lessons_stay_fair(earlier, watches)
  }
}

fn dry_start_of(known: History, id: NetId, life: Size, weather: Weather) -> DryStart? {
  require id < known.nets.size and life <= known.nets[id].relearn_dates.size

  claim ends_dry_start(result?.until, known.nets, id, weather)

  weather.dry_start(id, life)
}

type Restart { net: NetId, day: Day, dry_start: DryStart? }

// The earliest comes last.
fn all_restarts(known: History, weather: Weather) -> List<Restart> {
  claim are_restarts_of(known.nets, weather, result)

  var restarts = List<Restart>()
  for id, net in known.nets {
    invariant are_restarts_of(known.nets, weather, restarts)

    for earlier, date in net.relearn_dates.sorted() {
      dry_start = dry_start_of(known, id, earlier + 1, weather)
      restarts.push(Restart { net: id, day: date.day_number(), dry_start })
    }
  }

  restarts.sorted_by(restart => -restart.day)
}

fn restart_before(edit watches: List<Watch>, edit pending: List<Restart>, day: Int) {
  proved require is_fairly_learned(watches)

  claim carries_on(old watches, watches) and is_fairly_learned(watches)

  // Only relearning one of its two nets changes a baseline.
  claim has_only_restarted(old watches, watches, old pending)
  claim pending.is_prefix_of(old pending)

  while pending.last() is some(restart) and restart.day < day {
    invariant pending.is_prefix_of(old pending)
    invariant carries_on(old watches, watches) and is_fairly_learned(watches)

    forget(edit watches, restart.net)
    watches[restart.net].track.restart(restart.day)
    watches[restart.net].begin(restart.dry_start)
    _ = pending.pop()
  }
}

// Drops what was learned about a net, and what others learned from it.
fn forget(edit watches: List<Watch>, net: NetId) {
  claim watches.size == (old watches).size
  claim every id, watch in watches { has_forgotten((old watches)[id], watch, id, net) }

  for id, edit watch in watches { watch.forget(id, net) }
}

type Watch {
  gauge: Gauge,
  pairings: List<Pairing>,
  climate: Climate,
  track: Track,
  first_repair: Day?,
  dry_until: Day? = none,
}
  claim are_checks_of(@gauge.source.readings, @track.checks)

fn Watch.new(known: History, id: NetId, weather: Weather) -> Watch {
  claim ends_dry_start(result.dry_until, known.nets, id, weather)

  near = neighbors.of(known.nets, id)
  var watch = Watch {
    gauge: Gauge(known.nets[id].tank),
    pairings: pair_with(near.independent, false) + pair_with(near.connected, true),
    climate: Climate(),
    track: Track(),
    first_repair: known.repairs_of(id).first()?.day(),
  }

  watch.begin(dry_start_of(known, id, 0, weather))
  watch
}

fn pair_with(others: [NetId], is_connected: Bool) -> List<Pairing> {
  others.map(other => Pairing { other, is_connected, baseline: Baseline() })
}

fn Watch.begin(edit self, dry_start: DryStart?) {
  @dry_until = dry_start?.until
  @climate = dry_start?.climate else Climate()
}

fn Watch.forget(edit self, id: NetId, relearned: NetId) {
  claim has_forgotten(old self, self, id, relearned)

  for edit pairing in @pairings {
    if id == relearned or pairing.other == relearned { pairing.forget() }
  }
}

fn Watch.has_learned(self) -> Bool { @pairings.any(pairing => pairing.baseline.usual is not none) }

fn Watch.is_past_dry_start(self, day: Day) -> Bool { (@dry_until else day) <= day }

fn Watch.add(edit self, reading: Size, latest: Check) {
  require reading == @track.checks.size + 1
  proved require is_check_of(@gauge, reading, latest)

  claim stays_typical(old self, self)

  // Neither a fault nor a dry start changes what counts as the net's ordinary catch.
  spec is_in_dry_start = (old @dry_until) is some(day) and latest.span.start < day
  claim if is_in_dry_start or track.is_short(latest) or @track.is_faulty() {
    @climate == old @climate
  }

  // An overflow never lowers it.
  claim if latest.is_minimum {
    one_day = Span { start: 0, end: 1 }
    @climate.least_fog(one_day) >= (old @climate).least_fog(one_day)
  }

  @track.add(latest)
  if latest.verdict is :dry { return }
  span = latest.span
  if not @is_past_dry_start(span.start) or not @track.is_sound_since(span.start) { return }
  if latest.is_minimum {
    @climate.add_minimum(latest.caught, span)
  } else {
    @climate.add(latest.caught, span)
  }
}

fn Watch.caught(self, span: Span) -> Catch {
  @gauge.during(span) else panic("the net's readings cover the span")
}

// The period that ends with one of a net's readings. Its first reading ends none.
type PeriodId { net: NetId, reading: Size, end: Day }

fn all_periods(watches: [Watch]) -> List<PeriodId> {
  claim lists_all(result, watches) and is_in_order(result)
  claim every period in result { is_period_of(watches, period) }

  var periods = List<PeriodId>()
  for net, watch in watches {
    for reading in 1..watch.gauge.marks.size {
      invariant lists_all(periods, watches[..net])

      periods.push(PeriodId { net, reading, end: watch.gauge.marks[reading].day })
    }
  }

  periods.sort_by_int(period => period.end)
  periods
}
