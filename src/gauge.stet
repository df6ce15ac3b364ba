// Works out what a net caught between any two days, so that nets which are read on different days
// can be compared over the same period.
part proofs/gauge

import ./tank { Reading, Tank }
import ./units { Day, Liters, Span }

// Nobody knows on which days between two readings the fog came, so a catch is a range. Where a
// period begins and ends on reading days, and nothing overflowed, all three amounts are equal.
pub data Catch {
  least: Liters,
  likely: Liters,  // As if the water came evenly between readings.
  most: Liters?,   // There's none if a reading gave only a minimum.
}

// The running totals at a reading.
pub data Mark { day: Day, liters: Liters, minimums: Int }

pub type Gauge { pub readonly marks: List<Mark>, pub readonly source: ProofOnly<Tank> }
  claim are_marks_of(@source.readings, @marks)
  claim every late in 0..@marks.size {
    every early in 0..late { @marks[early].day < @marks[late].day }
  }

pub fn Gauge.new(source: Tank) -> Gauge {
  claim result.source == source

  // Nets are judged by the same liters as are in the totals, at every reading.
  claim result.marks.size == source.readings.size
  claim every at, mark in result.marks {
    mark.day == source.readings[at].day()
      and mark.liters.units == tank.accounted_for(source.readings[..at + 1])
  }

  claim if result.marks.last() is some(last) { last.liters == source.total() }

  var marks = List<Mark>(), liters: Liters = 0, minimums = 0
  for at, reading in source.readings {
    invariant marks.size == at and liters.units == tank.accounted_for(source.readings[..at])
    invariant if marks.last() is some(last) { last.liters == liters and last.minimums == minimums }

    liters += reading.gain(source.left_before(at))
    if reading.is_minimum(source.left_before(at)) { minimums += 1 }
    marks.push(Mark { day: reading.day(), liters, minimums })
  }

  Gauge { marks, source: proof_only(source) }
}

// The time from one reading to a later one, by their positions.
pub fn Gauge.span(self, first: Size, last: Size) -> Span {
  Span { start: @marks[first].day, end: @marks[last].day }
}

// Whether the 24 hours up to this day are in one of its periods.
pub fn Gauge.covers(self, day: Day) -> Bool {
  @marks.first() is some(first) and @marks.last() is some(last) and first.day < day <= last.day
}

spec fn is_between(from: Mark, to: Mark, caught: Catch) -> Bool {
  caught.least.units == to.liters.units - from.liters.units
    and caught.likely == caught.least
    and if from.minimums == to.minimums { caught.most == caught.least } else { caught.most is none }
}

// Returns none unless the readings cover all of the span.
pub fn Gauge.during(self, span: Span) -> Catch? {
  // Between two of its own readings, it gives just what they show.
  claim every from in @marks {
    every to in @marks {
      if from.day == span.start and to.day == span.end {
        result is some(caught) and is_between(from, to, caught)
      }
    }
  }

  // The nearest readings outside the span, and inside it. One on its edge counts as both.
  before = @marks.partition_point(mark => mark.day <= span.start) - 1
  after = @marks.partition_point(mark => mark.day < span.end)
  if before < 0 or after == @marks.size { return none }
  first = if @marks[before].day == span.start { before } else { before + 1 }
  last = if @marks[after].day == span.end { after } else { after - 1 }

  is_exact = @marks[before].minimums == @marks[after].minimums
  Catch {
    least: if first < last { @marks[last].liters - @marks[first].liters } else { 0 },
    likely: interpolate(@marks[last], @marks[after], span.end)
      - interpolate(@marks[before], @marks[first], span.start),
    most: if is_exact { @marks[after].liters - @marks[before].liters } else { none },
  }
}

fn interpolate(from: Mark, to: Mark, day: Day) -> Liters {
  if from.day == to.day { return from.liters }
  part = (to.liters - from.liters).mul_div(day - from.day, to.day - from.day, :floor)
  from.liters + (part else panic("a part is no larger than the whole"))
}

// The tank shows no more than was caught, and all of it unless a reading gave only a minimum.
spec fn bounds(from: Mark, to: Mark, caught_by: [Int]) -> Bool {
  shown = to.liters.units - from.liters.units
  caught = (caught_by.get(to.day) else 0) - (caught_by.get(from.day) else 0)
  shown <= caught and (from.minimums != to.minimums or shown == caught)
}

// `caught_by` is the net's true running total on each day, in hundredths of a liter.
pub spec fn Gauge.is_true_to(self, caught_by: [Int]) -> Bool {
  tank.never_falls(caught_by)
    and every mark in @marks { 0 <= mark.day < caught_by.size }
    and every last in 0..@marks.size {
      every first in 0..last { bounds(@marks[first], @marks[last], caught_by) }
    }
}

pub proof fn true_tank_has_true_gauge(gauge: Gauge, caught_by: [Int]) {
  require gauge.source.is_true_to(caught_by)

  claim gauge.is_true_to(caught_by)

  prove every last in 0..gauge.marks.size {
    every first in 0..last { bounds(gauge.marks[first], gauge.marks[last], caught_by) }
  } by {
    steps_add_up(gauge, caught_by, first, last)
  }
}

// Whichever days the fog came on, what a net really caught is within the range that `during` gives.
pub proof fn range_holds_the_truth(gauge: Gauge, span: Span, caught_by: [Int]) {
  require gauge.is_true_to(caught_by)

  claim if gauge.during(span) is not none { 0 <= span.start and span.end < caught_by.size }
  claim if gauge.during(span) is some(range) {
    truth = (caught_by.get(span.end) else 0) - (caught_by.get(span.start) else 0)
    range.least.units <= truth and if range.most is some(most) { truth <= most.units }
  }
}
