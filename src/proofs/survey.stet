// What the replay keeps true from one day to the next.
part of survey

spec fn are_watches_of(nets: [Net], watches: [Watch]) -> Bool {
  watches.size == nets.size and every id, watch in watches { watch.gauge.source == nets[id].tank }
}

spec fn is_judged(watches: [Watch], period: Period) -> Bool {
  period.net < watches.size and watches[period.net].track.checks.size >= period.reading
}

// The same nets, with no check undone.
spec fn carries_on(was: [Watch], now: [Watch]) -> Bool {
  now.size == was.size and every id, watch in now {
    watch.gauge == was[id].gauge and watch.track.checks.size >= was[id].track.checks.size
  }
}

spec fn is_check_of(own: Gauge, reading: Int, checked: Check) -> Bool {
  readings = own.source.readings
  1 <= reading < readings.size and describes(checked, readings[reading - 1], readings[reading])
}

spec fn has_last_period(periods: [Period], net: Int, watch: Watch) -> Bool {
  last = watch.gauge.marks.size - 1
  last < 1 or any period in periods { period.net == net and period.reading == last }
}

proof fn no_period_is_dropped(periods: [Period]) {
  decreases periods.size

  spec days = periods.chunks_by(period => period.end)
  claim every period in periods {
    any day in days { day.has(period) }
  }

  if periods.size > 0 { no_period_is_dropped(periods[days[0].size..]) }
}
