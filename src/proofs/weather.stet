// Why no weather makes a sound net certainly short, or a poor one certainly usual.
part of survey

spec fn has_no_sure_shortfall(watches: [Watch]) -> Bool {
  every watch in watches {
    every checked in watch.track.checks {
      checked.verdict is not :short or checked.sure_since is none
    }
  }
}

spec fn Fog.during(self, span: Span) -> Int {
  (@by_day.get(span.end) else 0) - (@by_day.get(span.start) else 0)
}

spec fn Fog.size_of(self, net: Int) -> Size { @sizes.get(net) else 0 }

proof fn range_holds_the_share(
  nets: [Net],
  fog: Fog,
  id: Int,
  own: Gauge,
  span: Span,
  range: Catch,
) {
  require fog.explains(nets) and 0 <= id < nets.size and own.source == nets[id].tank
  require own.during(span) == range

  spec share = fog.size_of(id) * fog.during(span)
  claim 0 <= fog.during(span) <= 1 << 56
  claim range.least.units <= share and if range.most is some(most) { share <= most.units }

  gauge.true_tank_has_true_gauge(own, fog.caught_by(id))
  gauge.range_holds_the_truth(own, span, fog.caught_by(id))
}

proof fn neighbor_barely_overrates(
  nets: [Net],
  fog: Fog,
  watches: [Watch],
  id: Int,
  pairing: Pairing,
  span: Span,
  due: Liters,
) {
  require fog.explains(nets) and are_watches_of(nets, watches) and is_fairly_learned(watches)
  require 0 <= id < watches.size and watches[id].pairings.has(pairing)
  require pairing.expects_at_least(watches, span, due)

  claim due.units * 3 <= fog.size_of(id) * fog.during(span) * 4

  own = watches[id].gauge
  other = watches[pairing.other].gauge
  sample =
    pairing.samples.first_where(learned => learned.ratio == pairing.baseline.usual) else return
  prove measures(sample, own, other)
  own_then = own.during(sample.span) else return
  other_then = other.during(sample.span) else return
  other_later = other.during(span) else return
  range_holds_the_share(nets, fog, id, own, sample.span, own_then)
  range_holds_the_share(nets, fog, pairing.other, other, sample.span, other_then)
  range_holds_the_share(nets, fog, pairing.other, other, span, other_later)

  baseline.sound_net_is_barely_overrated(
    fog.size_of(id),
    fog.size_of(pairing.other),
    fog.during(sample.span),
    own_then.likely,
    other_then,
    sample.ratio,
    fog.during(span),
    other_later,
  )
}

proof fn conviction_is_not_weather(nets: [Net], fog: Fog, watches: [Watch], id: Int, span: Span) {
  require are_watches_of(nets, watches) and is_fairly_learned(watches)
  require 0 <= id < watches.size and is_convicted(watches, watches[id], span)

  claim not fog.explains(nets)

  if not fog.explains(nets) { return }
  own = watches[id].gauge.during(span) else return
  range_holds_the_share(nets, fog, id, watches[id].gauge, span, own)
  prove every due: Liters {
    every pairing in watches[id].pairings {
      if pairing.expects_at_least(watches, span, due) {
        due.units * 3 <= fog.size_of(id) * fog.during(span) * 4
      }
    }
  } by {
    neighbor_barely_overrates(nets, fog, watches, id, pairing, span, due)
  }
}

proof fn sound_day_convicts_nobody(nets: [Net], fog: Fog, was: [Watch], now: [Watch]) {
  require fog.explains(nets) and are_watches_of(nets, was) and is_fairly_learned(was)
  require has_no_sure_shortfall(was) and adds_founded_checks(was, now)

  claim has_no_sure_shortfall(now)

  prove every id, watch in now {
    every checked in watch.track.checks {
      checked.verdict is not :short or checked.sure_since is none
    }
  } by {
    if checked.sure_since is some(start) and start < checked.span.end {
      span = Span { start, end: checked.span.end }
      if is_convicted(was, was[id], span) { conviction_is_not_weather(nets, fog, was, id, span) }
    }
  }
}

// The claim about weather isn't empty: it covers tanks that are emptied, and fill up to the brim.
pub proof fn sound_nets_are_explained(nets: [Net], fog: Fog) {
  require tank.never_falls(fog.by_day) and fog.sizes.size == nets.size
  require every net in nets {
    every reading in net.tank.readings {
      0 <= reading.day() < fog.by_day.size and reading.left == 0
    }
  }

  require every id, net in nets {
    every at in 1..net.tank.readings.size {
      now = net.tank.readings[at]
      came = fog.by_day[now.day()] - fog.by_day[net.tank.readings[at - 1].day()]
      now.found.units == min(fog.sizes[id] * came, now.capacity.units)
    }
  }

  claim fog.explains(nets)
}

spec fn truly_caught(caught_by: [[Int]], net: Int, span: Span) -> Int {
  totals = caught_by.get(net) else return 0
  (totals.get(span.end) else 0) - (totals.get(span.start) else 0)
}

// `caught_by` is what each net had really caught by each day. A net that's found certainly usual
// really had 85% of its learned share of what some neighbor with no fault caught.
pub proof fn usual_yield_is_real(watches: [Watch], caught_by: [[Int]], id: NetId, span: Span) {
  require id < watches.size and caught_by.size == watches.size
  require every net, watch in watches { watch.gauge.source.is_true_to(caught_by[net]) }
  require reaches(85, watches, watches[id], span, is_strict: true)

  claim any pairing in watches[id].pairings { pairing.truly_passes(watches, caught_by, id, span) }

  own = watches[id].gauge.during(span) else return
  gauge.true_tank_has_true_gauge(watches[id].gauge, caught_by[id])
  gauge.range_holds_the_truth(watches[id].gauge, span, caught_by[id])
  prove every due: Liters {
    every pairing in watches[id].pairings {
      if own.least.units * 100 >= due.units * 85
          and pairing.expects_at_most(watches, span, due, is_strict: true) {
        pairing.truly_passes(watches, caught_by, id, span)
      }
    }
  } by {
    // The neighbor's upper bound holds, since its readings are true too.
    gauge.true_tank_has_true_gauge(watches[pairing.other].gauge, caught_by[pairing.other])
    gauge.range_holds_the_truth(watches[pairing.other].gauge, span, caught_by[pairing.other])
  }
}

spec fn Pairing.truly_passes(
  self,
  watches: [Watch],
  caught_by: [[Int]],
  id: Int,
  span: Span,
) -> Bool {
  @baseline.usual is some(share)
    and watches.get(@other) is some(witness)
    and every fault in witness.track.faults { fault.was_over_by(span.start) }
    and truly_caught(caught_by, id, span) * 100 * million
      >= truly_caught(caught_by, @other, span) * share * 85
}
