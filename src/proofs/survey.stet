// What the replay keeps true from one day to the next.
part of survey

spec fn are_watches_of(nets: [Net], watches: [Watch]) -> Bool {
  watches.size == nets.size and every id, watch in watches { watch.gauge.source == nets[id].tank }
}

spec fn is_judged(watches: [Watch], period: PeriodId) -> Bool {
  period.net < watches.size and watches[period.net].track.checks.size >= period.reading
}

// The same nets, with no check undone.
spec fn carries_on(was: [Watch], now: [Watch]) -> Bool {
  now.size == was.size and every id, watch in now {
    watch.gauge == was[id].gauge and watch.track.checks.size >= was[id].track.checks.size
  }
}

spec fn is_check_of(own: Gauge, reading: Int, checked: Check) -> Bool {
  readings = own.source.readings
  1 <= reading < readings.size and describes(checked, readings[reading - 1], readings[reading])
}

spec fn lists(periods: [PeriodId], net: Int, reading: Int) -> Bool {
  any period in periods { period.net == net and period.reading == reading }
}

spec fn lists_all(periods: [PeriodId], watches: [Watch]) -> Bool {
  every net, watch in watches {
    every reading in 1..watch.gauge.marks.size { lists(periods, net, reading) }
  }
}

spec fn is_period_of(watches: [Watch], period: PeriodId) -> Bool {
  watches.get(period.net) is some(watch)
    and watch.gauge.marks.get(period.reading)?.day == period.end
}

// Whether every reading up to this day has been judged.
spec fn Watch.is_judged_until(self, day: Int) -> Bool {
  every reading, mark in @gauge.marks { mark.day > day or reading <= @track.checks.size }
}

spec fn is_judged_until(watches: [Watch], day: Int) -> Bool {
  every watch in watches { watch.is_judged_until(day) }
}

spec fn is_in_order(periods: [PeriodId]) -> Bool {
  every late in 0..periods.size {
    every early in 0..late { periods[early].end <= periods[late].end }
  }
}

spec fn comes_before(early: [PeriodId], late: [PeriodId]) -> Bool {
  every a in early {
    every b in late { a.end < b.end }
  }
}

proof fn days_are_in_order(periods: [PeriodId]) {
  require is_in_order(periods)
  decreases periods.size

  spec days = periods.chunks_by(period => period.end)
  claim every day in days {
    every period in day { periods.has(period) }
  }

  claim every late in 0..days.size {
    every early in 0..late { comes_before(days[early], days[late]) }
  }

  if periods.size == 0 { return }
  rest = periods[days[0].size..]
  days_are_in_order(rest)
  prove days[1..] == rest.chunks_by(period => period.end)
  prove comes_before(days[0], rest)
}

proof fn no_period_is_dropped(periods: [PeriodId]) {
  decreases periods.size

  spec days = periods.chunks_by(period => period.end)
  claim every period in periods {
    any day in days { day.has(period) }
  }

  if periods.size > 0 { no_period_is_dropped(periods[days[0].size..]) }
}

spec fn are_judged(watches: [Watch], days: [[PeriodId]]) -> Bool {
  every periods in days {
    every period in periods { is_judged(watches, period) }
  }
}

proof fn listed_are_judged(first: [Watch], now: [Watch], all: [PeriodId], until: Int) {
  require lists_all(all, first) and carries_on(first, now)
  require every period in all {
    is_period_of(first, period) and (period.end > until or is_judged(now, period))
  }

  claim is_judged_until(now, until)
}

proof fn day_is_complete(
  first: [Watch],
  now: [Watch],
  all: [PeriodId],
  day: Int,
  period: PeriodId,
) {
  spec days = all.chunks_by(listed => listed.end)

  require lists_all(all, first) and is_in_order(all) and carries_on(first, now)
  require every listed in all { is_period_of(first, listed) }
  require 0 <= day < days.size and days[day].has(period) and are_judged(now, days[..day + 1])

  claim is_period_of(now, period) and is_judged_until(now, period.end)

  no_period_is_dropped(all)
  days_are_in_order(all)
  listed_are_judged(first, now, all, period.end)
}

spec fn stays_typical(was: Watch, now: Watch) -> Bool {
  now.gauge == was.gauge and now.pairings == was.pairings and every span: Span {
    if was.was_typical(span) { now.was_typical(span) }
  }
}

proof fn lessons_stay_fair(was: [Watch], now: [Watch]) {
  require is_fairly_learned(was) and now.size == was.size
  require every id, watch in now { stays_typical(was[id], watch) }

  claim is_fairly_learned(now)
}

spec fn differs_only_in_lessons(was: Watch, now: Watch) -> Bool {
  (now.gauge, now.track, now.dry_until) == (was.gauge, was.track, was.dry_until)
    and now.pairings.size == was.pairings.size
}

spec fn has_forgotten(was: Watch, now: Watch, id: Int, net: Int) -> Bool {
  differs_only_in_lessons(was, now) and every at, pairing in now.pairings {
    pairing.other == was.pairings[at].other
      and if id == net or pairing.other == net {
        pairing.samples.is_empty()
      } else {
        pairing == was.pairings[at]
      }
  }
}

spec fn has_only_learned(was: [Watch], now: [Watch]) -> Bool {
  now.size == was.size and every id, watch in now {
    differs_only_in_lessons(was[id], watch)
      and every at, pairing in watch.pairings { expects_no_less(was[id].pairings[at], pairing) }
  }
}

spec fn expects_no_less(was: Pairing, now: Pairing) -> Bool {
  now.other == was.other
    and if was.baseline.usual is some(before) {
      now.baseline.usual is some(after) and after >= before
    }
}

proof fn fair_lessons_add_up(was: [Watch], now: [Watch]) {
  require has_only_learned(was, now)
  require every id, watch in now {
    every pairing in watch.pairings {
      every sample in pairing.samples {
        pairing.other < was.size and is_fair(sample, was[id], was[pairing.other])
      }
    }
  }

  claim is_fairly_learned(now)
}

spec fn expect_the_same(was: [Watch], now: [Watch]) -> Bool {
  now.size == was.size and every id, watch in now {
    watch.pairings == was[id].pairings and watch.dry_until == was[id].dry_until
  }
}

spec fn are_restarts_of(nets: [Net], weather: Weather, restarts: [Restart]) -> Bool {
  every restart in restarts {
    nets.get(restart.net) is some(net)
      and any date in net.relearn_dates { date.day_number() == restart.day }
      and ends_dry_start(restart.dry_start?.until, nets, restart.net, weather)
  }
}

spec fn has_only_restarted(was: [Watch], now: [Watch], restarts: [Restart]) -> Bool {
  now.size == was.size
    and every id, watch in now { is_kept_unless_restarted(was[id], watch, id, restarts) }
}

spec fn is_kept_unless_restarted(was: Watch, now: Watch, id: Int, restarts: [Restart]) -> Bool {
  keeps_dry_start = now.dry_until == was.dry_until or any restart in restarts {
    restart.net == id and restart.dry_start?.until == now.dry_until
  }

  keeps_dry_start and now.pairings.size == was.pairings.size and every at, pairing in now.pairings {
    pairing == was.pairings[at]
      or any restart in restarts { restart.net == id or restart.net == pairing.other }
  }
}

spec fn adds_founded_checks(was: [Watch], now: [Watch]) -> Bool {
  now.size == was.size and every id, watch in now {
    every checked in watch.track.checks {
      was[id].track.checks.has(checked) or is_founded(was, was[id], checked)
    }
  }
}
