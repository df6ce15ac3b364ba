// What's expected for 100 liters of the neighbor's, after lessons in which the neighbor caught 100.
fn expected_after(catches: [Liters]) -> Liters? {
  var baseline = Baseline()
  for own in catches { baseline.learn(ratio(own, 100)) }
  baseline.expected(Catch { least: 100, likely: 100, most: 100 })?.likely
}

test "it takes four lessons" {
  expect expected_after([200, 210, 190]) is none
  expect expected_after([200, 210, 190, 205]) == 200
}

test "one odd lesson doesn't set the baseline" {
  expect expected_after([200, each(2, 2000), 200, 200]) == 200
}

test "a tear after the second lesson doesn't set the baseline" {
  expect expected_after([200, 200, 90, 90, 90]) == 200
}

test "a slow decline doesn't drag the baseline down" {
  expect expected_after([200, 200, 200, 190, 180, 170, 160, 150, 150, 150, 150]) == 200
}

test "a net that was torn at first comes to be held to its mended yield" {
  expect expected_after(List.filled(4, Liters(90)) + List.filled(9, Liters(200))) == 200
}

test "a period matches if little of the neighbor's water could be from outside it" {
  expect is_matched(Catch { least: 0, likely: 300, most: 400 })
  expect not is_matched(Catch { least: 0, likely: 300, most: 401 })
  expect not is_matched(Catch { least: 300, likely: 300, most: none })
}

test "rounding doesn't pass a net that's just under 85% of its share" {
  var baseline = Baseline()
  for _ in 0..4 { baseline.learn(ratio(10, 100)) }

  // It's due 100.009 liters.
  expected = baseline.expected(Catch { least: 1000.09, likely: 1000.09, most: 1000.09 })
    else panic("four lessons are enough")
  expect not verdict.is_surely_usual(Catch { least: 85, likely: 85, most: 85 }, expected)
  expect verdict.is_surely_usual(Catch { least: 85.01, likely: 85.01, most: 85.01 }, expected)
}
