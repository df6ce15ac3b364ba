// What the replay's claims mean.
part of survey

// How much fog had come by each day, and how many hundredths of a liter each net gets from a unit.
pub data Fog { by_day: List<Size>, sizes: List<Size> }

spec fn Fog.caught_by(self, net: Int) -> [Int] {
  @by_day.map(fog => (@sizes.get(net) else 0) * fog)
}

// Whether the readings are what these nets would show, if they always caught their share.
spec fn Fog.explains(self, nets: [Net]) -> Bool {
  opaque

  tank.never_falls(@by_day) and every id, net in nets { net.tank.is_true_to(@caught_by(id)) }
}

spec fn are_checks_of(readings: [Reading], checks: [Check]) -> Bool {
  every at, checked in checks {
    at + 1 < readings.size and describes(checked, readings[at], readings[at + 1])
  }
}

spec fn describes(checked: Check, earlier: Reading, now: Reading) -> Bool {
  is_minimum = now.overflowed or now.found >= now.capacity or now.found < earlier.left
  has_fog = checked.expected is some(due) and due.units >= 100 * (now.day() - earlier.day())
  (checked.span.start, checked.span.end) == (earlier.day(), now.day())
    and checked.caught.units == max(now.found.units - earlier.left.units, 0)
    and checked.is_minimum == is_minimum
    // An overflow never counts against a net, and nor does a spell of under a liter a day.
    and if is_minimum {
      checked.verdict is not :short and checked.verdict is not :below and not checked.is_thin
    }
    and if checked.verdict.is_measured { has_fog }
}

spec fn is_fairly_learned(watches: [Watch]) -> Bool {
  every watch in watches {
    every pairing in watch.pairings {
      every sample in pairing.samples {
        pairing.other < watches.size and is_fair(sample, watch, watches[pairing.other])
      }
    }
  }
}

spec fn is_fair(sample: Sample, watch: Watch, teacher: Watch) -> Bool {
  measures(sample, watch.gauge, teacher.gauge)
    and watch.was_typical(sample.span)
    and teacher.was_typical(sample.span)
}

// Whether a lesson over this time has nothing more to wait for.
spec fn Watch.is_ready_for(self, teacher: Watch, span: Span) -> Bool {
  @awaits_match(teacher, span) returns _ and not @awaits_match(teacher, span)
}

// Neither tank overflowed, and the neighbor can have caught at most a third more than is supposed.
spec fn measures(sample: Sample, own: Gauge, neighbor: Gauge) -> Bool {
  opaque

  own.during(sample.span) is some(caught)
    and caught.least == caught.likely
    and caught.most == caught.likely
    and neighbor.during(sample.span) is some(other)
    and other.likely > 0
    and other.most is some(most)
    and most.units * 3 <= other.likely.units * 4
    and sample.ratio == caught.likely.units * million / other.likely.units
}

// The span comes after any dry start, and all of it has been judged and cleared.
spec fn Watch.was_typical(self, span: Span) -> Bool {
  (@dry_until else span.start) <= span.start and is_cleared(@track, span)
}

spec fn is_cleared(followed: Track, span: Span) -> Bool {
  opaque

  followed.is_cleared(span)
}

// Whether this is when the net's dry start ended, in one of its lives.
spec fn ends_dry_start(until: Day?, nets: [Net], id: Int, weather: Weather) -> Bool {
  opaque

  nets.get(id) is some(net)
    and any life in 0..net.relearn_dates.size + 1 { until == weather.dry_start(id, life)?.until }
}

spec fn Watch.has_fog(self, span: Span) -> Bool {
  @gauge.during(span) is some(caught) and caught.likely.units >= @climate.least_fog(span)
}

// Whether this neighbor, which has no fault, certainly caught enough for the net to be due so much.
spec fn Pairing.expects_at_least(self, watches: [Watch], span: Span, due: Liters) -> Bool {
  @baseline.usual is some(share)
    and watches.get(@other) is some(witness)
    and witness.track.is_reliable()
    and witness.gauge.during(span) returns _
    and witness.gauge.during(span) is some(caught)
    and due.units * million <= caught.least.units * share
}

spec fn is_convicted(watches: [Watch], watch: Watch, span: Span) -> Bool {
  opaque

  watch.gauge.during(span) returns _
    and watch.gauge.during(span) is some(own)
    and own.most is some(most)
    and any due: Liters {
      most.units * 100 < due.units * 70
        and due.units >= watch.climate.least_fog(span)
        and any pairing in watch.pairings { pairing.expects_at_least(watches, span, due) }
    }
}

// Whether this neighbor, which has no fault, can't have caught enough for the net to be due more.
// With `is_strict`, it had none during the span either.
spec fn Pairing.expects_at_most(
  self,
  watches: [Watch],
  span: Span,
  due: Liters,
  is_strict: Bool,
) -> Bool {
  @baseline.usual is some(share)
    and watches.get(@other) is some(witness)
    and witness.track.is_reliable()
    and if is_strict {
      every fault in witness.track.faults { fault.was_over_by(span.start) }
    }
    and witness.gauge.during(span) returns _
    and witness.gauge.during(span) is some(caught)
    and caught.most is some(most)
    and most.units * share <= due.units * million
}

// Whether the net certainly caught this percentage of its learned share.
spec fn reaches(percent: Int, watches: [Watch], watch: Watch, span: Span, is_strict: Bool) -> Bool {
  opaque

  watch.gauge.during(span) returns _ and watch.gauge.during(span) is some(own) and any due: Liters {
    own.least.units * 100 >= due.units * percent
      and any pairing in watch.pairings { pairing.expects_at_most(watches, span, due, is_strict) }
  }
}

// Whether the readings bear out all that the check is sure of.
spec fn is_founded(watches: [Watch], watch: Watch, checked: Check) -> Bool {
  opaque

  end = checked.span.end
  if checked.usual_since is some(start) {
    if start >= end or not reaches(85, watches, watch, Span { start, end }, is_strict: true) {
      return false
    }
  }

  start = checked.sure_since else return true
  start < end and match checked.verdict {
    :short => is_convicted(watches, watch, Span { start, end })
    :usual => reaches(70, watches, watch, Span { start, end }, is_strict: false)
    else => false
  }
}
