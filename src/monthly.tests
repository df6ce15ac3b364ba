expect split(400.25, [8]) == [400.25]
expect split(0.5, [1]) == [0.5]
expect split(100, [1, 2]) == [33, 67]
expect split(330, [1, 30, 2]) == [10, 300, 20]
expect split(0, [1, 30, 2]) == [0, 0, 0]
expect split(10, [5, 2, 13]) == [3, 1, 6]

test "rounding makes up no water" {
  expect split(101, [2, 2]) == [51, 50]
  expect split(2, [28, 28, 28, 28]) == [1, 1, 0, 0]
  expect split(0.6, [1, 29]) == [0, 0.6]
}

test "rounding loses no water" {
  expect split(100.25, [2, 2]) == [50, 50.25]
  expect split(100.25, [1, 2]) == [33.25, 67]
  expect split(1, [30, 30, 30]) == [0, 0, 1]
  expect split(2, [30, 30, 30, 30, 30]) == [0, 0, 0, 1, 1]
}

type DaysOfMonth = Int where 1 <= it <= 31

test "the parts add up, each is near its share, and they're rounded half up if that adds up" (
  drawn: Volume,
  is_whole: Bool,
  first: DaysOfMonth,
  later: List<DaysOfMonth>,
) {
  water = if is_whole { Liters(drawn.to_int(:floor)) } else { drawn }
  days = ([first] + later).map(own => Days(own))
  all_days = days.sum()
  parts = split(water, days)
  expect parts.sum() == water
  for at, part in parts {
    expect part >= 0 and (part.units * all_days - water.units * days[at]).abs() < 100 * all_days
  }

  rounded = days.map(own => Liters((water.units * own + 50 * all_days) / (100 * all_days)))
  if rounded.sum() == water { expect parts == rounded }
}

test "a period's days start after the earlier reading, and follow the calendar" {
  (earlier, later, stretches) = each(
    ("2025-10-31", "2025-11-30", "2025-11: 30"),
    ("2025-11-30", "2025-12-01", "2025-12: 1"),
    ("2025-12-30", "2026-01-01", "2025-12: 1, 2026-01: 1"),
    ("2024-01-31", "2024-03-01", "2024-02: 29, 2024-03: 1"),
    ("2025-01-30", "2025-03-01", "2025-01: 1, 2025-02: 28, 2025-03: 1"),
  )

  readings = [earlier, later].map(text => {
    date = Date.parse(text) else panic("it's a date")
    Reading { date, found: 0, left: 0, overflowed: false, capacity: 1000 }
  })

  expect stretches_of(readings, 0).map(one => "{one.month}") == [earlier[..7]]
  expect stretches_of(readings, 1).map(one => "{one.month}: {one.days}").join(", ") == stretches
}
