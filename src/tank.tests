fn reading(day: Day, found: Volume, left: Volume = 0) -> Reading {
  Reading { date: Date.from_day_number(day), found, left, overflowed: false, capacity: 1000 }
}

fn tank_of(readings: [Reading]) -> Tank {
  var tank = Tank()
  for each_reading in readings { _ = tank.record(each_reading) }
  tank
}

expect Tank().total() == 0

test "water that's left in the tank is counted once" {
  expect tank_of([reading(1, 100, 100), reading(4, 250, 50), reading(6, 80.5)]).total() == 280.5
}

test "a level that fell takes nothing off the total" {
  expect tank_of([reading(1, 100, 100), reading(4, 60, 60), reading(6, 90)]).total() == 130
}

test "a late reading splits a period without adding its water again" {
  var tank = tank_of([reading(1, 0), reading(9, 300)])
  expect tank.record(reading(5, 120, 120)) == :added
  expect tank.readings.map(known => known.day()) == [1, 5, 9]
  expect tank.total() == 300
}

test "a day keeps its first reading until that's forgotten" {
  first = reading(1, 100)
  var tank = tank_of([first])
  expect tank.record(first) == :repeated
  expect tank.record(Reading { ..first, capacity: 2000 }) == :repeated
  other = each(reading(1, 101), reading(1, 100, 5), Reading { ..first, overflowed: true })
  expect tank.record(other) == :conflict(first)
  expect tank.total() == 100
  expect tank.forget(first.date)
  expect not tank.forget(first.date)
  expect tank.record(other) == :added
}

test "a tank is full if it's marked so, or filled to the brim" {
  expect reading(1, 1000).is_full()
  expect Reading { ..reading(1, 900), overflowed: true }.is_full()
  expect not reading(1, 999.99).is_full()
}
