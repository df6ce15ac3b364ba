// Works out what a net caught between any two days, so that nets which are read on different days
// can be compared over the same period.
import ./tank { Reading, Tank }
import ./units { Day, Liters, Span }

// Nobody knows on which days between two readings the fog came, so a catch is a range. Where a
// period begins and ends on reading days, and nothing overflowed, all three amounts are equal.
pub data Catch {
  least: Liters,
  likely: Liters,  // As if the water came evenly between readings.
  most: Liters?,   // There's none if a reading gave only a minimum.
}

// The running totals at a reading.
pub data Mark { day: Day, liters: Liters, minimums: Int }

pub type Gauge { pub readonly marks: List<Mark> }

pub fn Gauge.new(source: Tank) -> Gauge {
  // Nets are judged by the same liters as are in the totals, at every reading.
  claim result.marks.size == source.readings.size
  claim every at, mark in result.marks {
    mark.day == source.readings[at].day()
      and mark.liters.units == tank.accounted_for(source.readings[..at + 1])
  }

  claim if result.marks.last() is some(last) { last.liters == source.total() }
  claim every caught_by: List<Int> {
    if source.is_true_to(caught_by) { result.is_true_to(caught_by) }
  }

  var marks = List<Mark>(), liters: Liters = 0, minimums = 0
  for at, reading in source.readings {
    invariant marks.size == at and liters.units == tank.accounted_for(source.readings[..at])
    invariant every done, mark in marks {
      mark.day == source.readings[done].day()
        and mark.liters.units == tank.accounted_for(source.readings[..done + 1])
    }

    invariant if marks.last() is some(last) { last.liters == liters and last.minimums == minimums }
    invariant every done in 1..at {
      follows(marks[done - 1], marks[done], source.readings[done - 1], source.readings[done])
    }

    liters += reading.gain(source.left_before(at))
    if reading.is_minimum(source.left_before(at)) { minimums += 1 }
    marks.push(Mark { day: reading.day(), liters, minimums })
  }

  prove every caught_by: List<Int> {
    if source.is_true_to(caught_by) { Gauge { marks }.is_true_to(caught_by) }
  } by {
    prove every last in 0..marks.size {
      every first in 0..last { bounds(marks[first], marks[last], caught_by) }
    } by {
      steps_add_up(source, marks, caught_by, first, last)
    }
  }

  Gauge { marks }
}

// The time from one reading to a later one, by their positions.
pub fn Gauge.span(self, first: Size, last: Size) -> Span {
  Span { start: @marks[first].day, end: @marks[last].day }
}

// Returns none unless the readings cover all of the span.
pub fn Gauge.during(self, span: Span) -> Catch? {
  // The nearest readings outside the span, and inside it. One on its edge counts as both.
  before = @marks.partition_point(mark => mark.day <= span.start) - 1
  after = @marks.partition_point(mark => mark.day < span.end)
  if before < 0 or after == @marks.size { return none }
  first = @marks.partition_point(mark => mark.day < span.start)
  last = @marks.partition_point(mark => mark.day <= span.end) - 1

  is_exact = @marks[before].minimums == @marks[after].minimums
  Catch {
    least: if first < last { @marks[last].liters - @marks[first].liters } else { 0 },
    likely: interpolate(@marks[last], @marks[after], span.end)
      - interpolate(@marks[before], @marks[first], span.start),
    most: if is_exact { @marks[after].liters - @marks[before].liters } else { none },
  }
}

fn interpolate(from: Mark, to: Mark, day: Day) -> Liters {
  if from.day == to.day { return from.liters }
  part = (to.liters - from.liters).mul_div(day - from.day, to.day - from.day, :floor)
  from.liters + (part else panic("a part is no larger than the whole"))
}

// The tank shows no more than was caught, and all of it unless a reading gave only a minimum.
spec fn bounds(from: Mark, to: Mark, caught_by: [Int]) -> Bool {
  shown = to.liters.units - from.liters.units
  caught = (caught_by.get(to.day) else 0) - (caught_by.get(from.day) else 0)
  shown <= caught and (from.minimums != to.minimums or shown == caught)
}

// `caught_by` is the net's true running total on each day, in hundredths of a liter.
pub spec fn Gauge.is_true_to(self, caught_by: [Int]) -> Bool {
  tank.never_falls(caught_by)
    and every mark in @marks { 0 <= mark.day < caught_by.size }
    and every last in 0..@marks.size {
      every first in 0..last { bounds(@marks[first], @marks[last], caught_by) }
    }
}

spec fn follows(from: Mark, to: Mark, earlier: Reading, now: Reading) -> Bool {
  to.liters.units == from.liters.units + now.gain(earlier.left).units
    and to.minimums == from.minimums + Int(now.is_minimum(earlier.left))
}

proof fn steps_add_up(source: Tank, marks: [Mark], caught_by: [Int], first: Int, last: Int) {
  require source.is_true_to(caught_by)
  require 0 <= first <= last < marks.size and marks.size == source.readings.size
  require every at, mark in marks { mark.day == source.readings[at].day() }
  require every at in 1..marks.size {
    follows(marks[at - 1], marks[at], source.readings[at - 1], source.readings[at])
  }

  decreases last

  claim bounds(marks[first], marks[last], caught_by)
    and marks[first].minimums <= marks[last].minimums

  if first < last { steps_add_up(source, marks, caught_by, first, last - 1) }
}

// Whichever days the fog came on, what a net really caught is within the range that `during` gives.
pub proof fn range_holds_the_truth(gauge: Gauge, span: Span, caught_by: [Int]) {
  require gauge.is_true_to(caught_by)

  claim if gauge.during(span) is not none { 0 <= span.start and span.end < caught_by.size }
  claim if gauge.during(span) is some(range) {
    truth = (caught_by.get(span.end) else 0) - (caught_by.get(span.start) else 0)
    range.least.units <= truth and if range.most is some(most) { truth <= most.units }
  }
}
