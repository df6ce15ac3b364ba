fn exactly(liters: Liters) -> Catch { Catch { least: liters, likely: liters, most: liters } }
fn at_least(liters: Liters) -> Catch { Catch { least: liters, likely: liters, most: none } }

test "the limits are 70% and 85%" {
  expect judge(exactly(69.99), exactly(100), 10) == :short
  expect judge(exactly(70), exactly(100), 10) == :below
  expect judge(exactly(84.99), exactly(100), 10) == :below
  expect judge(exactly(85), exactly(100), 10) == :usual
  expect judge(exactly(0), exactly(9), 10) == :dry
  expect judge(exactly(100), exactly(9), 10) == :no_neighbor
}

test "an overflow is evidence in one direction only" {
  expect judge(at_least(20), exactly(100), 10) == :minimum
  expect judge(at_least(90), exactly(100), 10) == :usual
  expect judge(exactly(20), at_least(100), 10) == :short
  expect judge(exactly(90), at_least(100), 10) == :minimum
  expect judge(exactly(5), at_least(9), 10) == :minimum
}

test "neighbors outvote an odd one, and full tanks don't lower the estimate" {
  expect consensus([exactly(100), exactly(each(0, 900)), exactly(100)]) == exactly(100)
  expect consensus([at_least(30), at_least(30), exactly(100)]) == exactly(100)
  expect consensus([at_least(90), at_least(90), exactly(20)]) == at_least(90)
  expect consensus([at_least(80), at_least(100)]) == at_least(90)
}

test "a verdict is sure only if it holds across the whole range" {
  expected = Catch { least: 60, likely: 100, most: 150 }
  expect is_surely_short(exactly(41), expected, 10)
  expect not is_surely_short(exactly(42), expected, 10)
  expect is_surely_sound(exactly(105), expected)
  expect not is_surely_sound(exactly(104), expected)
  expect is_surely_usual(at_least(127.5), expected)
  expect not is_surely_usual(exactly(127.49), expected)
  expect not is_surely_usual(exactly(900), at_least(100))
}

test "a long dry season doesn't turn a trickle into ordinary fog" {
  week = Span { start: 0, end: 7 }
  var climate = Climate()
  expect climate.dry_limit(week) == 7
  climate.add(630, week)
  for _ in 0..30 { climate.add(20, week) }
  expect climate.dry_limit(week) == 210
}

test "an overflow can raise the ordinary catch, and a freak counts for three times it" {
  week = Span { start: 0, end: 7 }
  var climate = Climate.of(90, 7)
  climate.add_minimum(400, week)
  expect climate.dry_limit(week) == 210
  climate.add_minimum(each(1890, 90_000), week)
  expect climate.dry_limit(week) == 420
}
