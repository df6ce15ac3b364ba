// One tank's readings, and how much new water they show.
import json { Json }
import time { Date }
import ./units { Day, Liters, Volume }

pub data Reading {
  date: Date,
  found: Volume,     // What was in the tank when the volunteer came.
  left: Volume,      // What was in it when they went away.
  overflowed: Bool,  // Whether they marked it as overflowing.
  capacity: Volume,  // Kept here, so that a new tank doesn't change what old readings mean.
}

pub fn Reading.day(self) -> Day {
  claim time.date_of_epoch_day(result) == @date

  @date.day_number()
}

pub fn Reading.is_full(self) -> Bool { @overflowed or @found >= @capacity }

// Whether the volunteer wrote the same in both.
pub fn Reading.agrees_with(self, other: Reading) -> Bool {
  @found == other.found and @left == other.left and @overflowed == other.overflowed
}

// The water that's new since the reading before. A level that fell shows none.
pub fn Reading.gain(self, left_before: Volume) -> Volume {
  if @found >= left_before { @found - left_before } else { 0 }
}

// Whether the net may have caught more than the gain: water spilled over, or it leaked or was taken
// without anyone writing it down.
pub fn Reading.is_minimum(self, left_before: Volume) -> Bool { @is_full() or @found < left_before }

pub type Tank { pub readonly readings: List<Reading> = [] }
  // The readings are in order, and no day has two.
  claim every at in 1..@readings.size { @readings[at - 1].day() < @readings[at].day() }

pub Tank is Json

pub fn Tank.new() -> Tank { Tank {} }

// Whether two readings are of one day, and the volunteer wrote the same in both.
pub spec fn is_repeat(a: Reading, b: Reading) -> Bool {
  a.date == b.date and a.found == b.found and a.left == b.left and a.overflowed == b.overflowed
}

pub spec fn Tank.holds(self, reading: Reading) -> Bool {
  any known in @readings { is_repeat(known, reading) }
}

pub type Recorded = added | repeated | conflict(Reading)

// Adds a reading, unless its day has one already.
pub fn Tank.record(edit self, reading: Reading) -> Recorded {
  claim (result is :added) == not (old @readings).any(known => known.day() == reading.day())
  claim if result is :added {
    is_permutation(@readings, old @readings + [reading])
  } else {
    @readings == old @readings
  }

  claim (result is :repeated) == (old self).holds(reading)
  claim if result is :conflict(known) { @readings.has(known) and known.date == reading.date }

  // Stating the order of any two readings makes the proof much quicker.
  prove every late in 0..@readings.size {
    every early in 0..late { @readings[early].day() < @readings[late].day() }
  }

  at = @readings.partition_point(known => known.day() < reading.day())
  if @readings.get(at) is some(known) and known.day() == reading.day() {
    return if known.agrees_with(reading) { :repeated } else { :conflict(known) }
  }

  @readings.insert(at, reading)
  :added
}

// Removes a day's reading. Returns false if there's none.
pub fn Tank.forget(edit self, date: Date) -> Bool {
  claim result == (old @readings).any(reading => reading.date == date)
  claim every reading: Reading {
    @readings.has(reading) == ((old @readings).has(reading) and reading.date != date)
  }

  at = @readings.find_where(reading => reading.date == date) else return false
  _ = @readings.remove(at)
  true
}

// What was in the tank after the reading before this one. It starts out empty.
pub fn Tank.left_before(self, at: Size) -> Volume {
  require at <= @readings.size

  if at == 0 { 0 } else { @readings[at - 1].left }
}

pub fn Tank.minimum_count(self) -> Int {
  var count = 0
  for at, reading in @readings {
    if reading.is_minimum(@left_before(at)) { count += 1 }
  }

  count
}

// Water that was left in the tank, and was gone by the next reading.
spec fn vanished(readings: [Reading]) -> Int {
  if readings.size < 2 { return 0 }
  last = readings.size - 1
  vanished(readings[..last]) + max(readings[last - 1].left.units - readings[last].found.units, 0)
}

// Each liter was taken out, or vanished, or is still in the tank, and so this counts it once.
pub spec fn accounted_for(readings: [Reading]) -> Int {
  taken_out = readings.sum(reading => reading.found.units - reading.left.units)
  still_there = if readings.last() is some(last) { last.left.units } else { 0 }
  taken_out + vanished(readings) + still_there
}

// All the water that the readings show.
pub fn Tank.total(self) -> Liters {
  claim result.units == accounted_for(@readings)

  var total: Liters = 0, level: Volume = 0
  for at, reading in @readings {
    invariant level.units == if at == 0 { 0 } else { @readings[at - 1].left.units }

    total += reading.gain(level)
    level = reading.left
  }

  total
}

// Whether the readings are right, if `caught_by` is what the net had really caught by each day, in
// hundredths of a liter. Water can only be lost from a tank that's full, or whose level fell.
pub spec fn Tank.is_true_to(self, caught_by: [Int]) -> Bool {
  never_falls(caught_by)
    and every reading in @readings { 0 <= reading.day() < caught_by.size }
    and every at in 1..@readings.size {
      earlier = @readings[at - 1]
      now = @readings[at]
      water = earlier.left.units + caught_by[now.day()] - caught_by[earlier.day()]
      may_have_lost = now.overflowed or now.found >= now.capacity or now.found < earlier.left
      now.found.units == water or (may_have_lost and now.found.units < water)
    }
}

pub spec fn never_falls(totals: [Int]) -> Bool {
  every late in 0..totals.size {
    every early in 0..late { totals[early] <= totals[late] }
  }
}
