// How a gauge's marks follow from its tank's readings.
part of gauge

spec fn follows(from: Mark, to: Mark, earlier: Reading, now: Reading) -> Bool {
  to.liters.units == from.liters.units + now.gain(earlier.left).units
    and to.minimums == from.minimums + Int(now.is_minimum(earlier.left))
}

spec fn are_marks_of(readings: [Reading], marks: [Mark]) -> Bool {
  marks.size == readings.size
    and every at, mark in marks { mark.day == readings[at].day() }
    and every at in 1..marks.size {
      follows(marks[at - 1], marks[at], readings[at - 1], readings[at])
    }
}

proof fn steps_add_up(gauge: Gauge, caught_by: [Int], first: Int, last: Int) {
  require gauge.source.is_true_to(caught_by) and 0 <= first <= last < gauge.marks.size
  decreases last

  claim bounds(gauge.marks[first], gauge.marks[last], caught_by)
  claim gauge.marks[first].minimums <= gauge.marks[last].minimums

  if first < last { steps_add_up(gauge, caught_by, first, last - 1) }
}
