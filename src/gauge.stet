// Works out what a net caught between any two days, so that nets which are read on different days
// can be compared over the same period.
import ./tank { Tank }
import ./units { Day, Liters, Span }

// Nobody knows on which days between two readings the fog came, so a catch is a range. Where a
// period begins and ends on reading days, and nothing overflowed, all three amounts are equal.
pub data Catch {
  least: Liters,
  likely: Liters,  // As if the water came evenly between readings.
  most: Liters?,   // There's none if a reading gave only a minimum.
}

// The running totals at a reading.
pub data Mark { day: Day, liters: Liters, minimums: Int }

pub type Gauge { pub readonly marks: List<Mark> }

pub fn Gauge.new(source: Tank) -> Gauge {
  var marks = List<Mark>(), liters: Liters = 0, minimums = 0
  for at, reading in source.readings {
    liters += reading.gain(source.left_before(at))
    if reading.is_minimum(source.left_before(at)) { minimums += 1 }
    marks.push(Mark { day: reading.day(), liters, minimums })
  }

  Gauge { marks }
}

// The time from one reading to a later one, by their positions.
pub fn Gauge.span(self, first: Size, last: Size) -> Span {
  Span { start: @marks[first].day, end: @marks[last].day }
}

// Returns none unless the readings cover all of the span.
pub fn Gauge.during(self, span: Span) -> Catch? {
  // The nearest readings outside the span, and inside it. One on its edge counts as both.
  before = @marks.partition_point(mark => mark.day <= span.start) - 1
  after = @marks.partition_point(mark => mark.day < span.end)
  if before < 0 or after == @marks.size { return none }
  first = @marks.partition_point(mark => mark.day < span.start)
  last = @marks.partition_point(mark => mark.day <= span.end) - 1

  is_exact = @marks[before].minimums == @marks[after].minimums
  Catch {
    least: if first < last { @marks[last].liters - @marks[first].liters } else { 0 },
    likely: interpolate(@marks[last], @marks[after], span.end)
      - interpolate(@marks[before], @marks[first], span.start),
    most: if is_exact { @marks[after].liters - @marks[before].liters } else { none },
  }
}

fn interpolate(from: Mark, to: Mark, day: Day) -> Liters {
  if from.day == to.day { return from.liters }
  part = (to.liters - from.liters).mul_div(day - from.day, to.day - from.day, :floor)
  from.liters + (part else panic("a part is no larger than the whole"))
}

// Whichever days the fog came on, what a net really caught is within the range that `during` gives.
// `caught_by` is its true running total on each day, in hundredths of a liter.
pub proof fn range_holds_the_truth(gauge: Gauge, span: Span, caught_by: [Int]) {
  require 0 <= span.start and span.end < caught_by.size
  require every mark in gauge.marks { 0 <= mark.day < caught_by.size }
  require every late in 0..caught_by.size {
    every early in 0..late { caught_by[early] <= caught_by[late] }
  }

  // The tank shows no more than was caught, and all of it unless a reading gave only a minimum.
  require every last in 0..gauge.marks.size {
    every first in 0..last {
      from = gauge.marks[first]
      to = gauge.marks[last]
      shown = to.liters.units - from.liters.units
      caught = caught_by[to.day] - caught_by[from.day]
      shown <= caught and (from.minimums != to.minimums or shown == caught)
    }
  }

  claim if gauge.during(span) is some(range) {
    truth = caught_by[span.end] - caught_by[span.start]
    range.least.units <= truth and if range.most is some(most) { truth <= most.units }
  }
}
