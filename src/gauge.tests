import time { Date }
import ./tank { Reading }
import ./units { Volume }

// Each reading is a day, the liters found and the liters left.
fn gauge_of(readings: [(Day, Volume, Volume)]) -> Gauge {
  var source = Tank()
  for (day, found, left) in readings {
    date = Date.from_day_number(day)
    _ = source.record(Reading { date, found, left, overflowed: false, capacity: 500 })
  }

  Gauge(source)
}

fn Gauge.between(self, start: Day, end: Day) -> Catch? { @during(Span { start, end }) }

test "a catch is exact between reading days, and a range otherwise" {
  gauge = gauge_of([(0, 70, 0), (4, 100, 30), (6, 90, 0), (10, 200, 0)])
  expect gauge.between(0, 6) == Catch { least: 160, likely: 160, most: 160 }
  expect gauge.between(3, 8) == Catch { least: 60, likely: 185, most: 360 }
  expect gauge.between(1, 2) == Catch { least: 0, likely: 25, most: 100 }
  expect gauge.between(-1, 4) is none
  expect gauge.between(6, 11) is none
  expect gauge_of([]).between(0, 1) is none
}

test "a full tank or a fallen level leaves the range open" {
  gauge = gauge_of([(0, 0, 0), (2, 500, 0), (4, 80, 80), (6, 20, 0)])
  expect gauge.between(0, 3) == Catch { least: 500, likely: 540, most: none }
  expect gauge.between(2, 4) == Catch { least: 80, likely: 80, most: 80 }
  expect gauge.between(4, 6) == Catch { least: 0, likely: 0, most: none }
}

test "the range holds what a simulated tank really caught" (days: [(u8, Bool, Bool); 12]) {
  var readings: List<(Day, Volume, Volume)> = [(-1, 0, 0)], level: Volume = 0
  for day, (liters, is_read, is_emptied) in days {
    level = min(level + Liters.units(100 * Int(liters)), 500)
    if not is_read and day < 11 { continue }
    left: Volume = if is_emptied { 0 } else { level }
    readings.push((day, level, left))
    level = left
  }

  gauge = gauge_of(readings)
  for end in 1..12 {
    for start in 0..end {
      truth = Liters.units(100 * days[start + 1..end + 1].sum(day => Int(day.0)))
      range = gauge.between(start, end) else panic("the readings cover every day")
      expect range.least <= truth and range.least <= range.likely
      if range.most is some(most) { expect truth <= most and range.likely <= most }
    }
  }
}
