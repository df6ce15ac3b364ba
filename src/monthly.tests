expect split(400.25, [8]) == [400.25]
expect split(0.5, [1]) == [0.5]
expect split(100, [1, 2]) == [33, 67]
expect split(330, [1, 30, 2]) == [10, 300, 20]
expect split(0, [1, 30, 2]) == [0, 0, 0]
expect split(10, [5, 2, 13]) == [3, 1, 6]

test "rounding makes up no water" {
  expect split(101, [2, 2]) == [51, 50]
  expect split(2, [28, 28, 28, 28]) == [1, 1, 0, 0]
  expect split(0.6, [1, 29]) == [0, 0.6]
}

test "rounding loses no water" {
  expect split(100.25, [2, 2]) == [50, 50.25]
  expect split(100.25, [1, 2]) == [33.25, 67]
  expect split(1, [30, 30, 30]) == [0, 0, 1]
  expect split(2, [30, 30, 30, 30, 30]) == [0, 0, 0, 1, 1]
}

type DaysOfMonth = Int where 1 <= it <= 31

test "the parts add up, each is near its share, and they're rounded half up if that adds up" (
  drawn: Volume,
  is_whole: Bool,
  first: DaysOfMonth,
  later: List<DaysOfMonth>,
) {
  water = if is_whole { Liters(drawn.to_int(:floor)) } else { drawn }
  days = ([first] + later).map(own => Days(own))
  all_days = days.sum()
  parts = split(water, days)
  expect parts.sum() == water
  for at, part in parts {
    expect part >= 0 and (part.units * all_days - water.units * days[at]).abs() < 100 * all_days
  }

  rounded = days.map(own => Liters((water.units * own + 50 * all_days) / (100 * all_days)))
  if rounded.sum() == water { expect parts == rounded }
}
