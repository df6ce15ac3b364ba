import ./hillside { Hillside, Schedule }
import ./survey

// Each drop is a net and the day from which it yields a third. Nets 0 to 2 are on the north pipe.
fn suspects(drops: [(Int, Int)]) -> List<Suspect> {
  site = Hillside { schedule: each(Schedule.all), seed: each(1, 2, 3), noise: 10, days: 200 }
  known = site.history((net, day) => {
    if drops.any(drop => drop.0 == net and day >= drop.1) { 33 } else { 100 }
  })

  of(known, survey.of(known)).map(case => case.suspect(known))
}

test "connected nets that drop together point to their pipe" {
  expect suspects([(0, 100), (1, 100), (each(1, 2), 100)]) == [:pipe("north")]
}

test "connected nets that drop weeks apart don't" {
  expect suspects([(0, 100), (1, 150)]) == [:mesh("A"), :mesh("B")]
}

test "nor do nets that drop together on different pipes" {
  found = suspects([(0, 100), (3, 100)])
  expect found.size == 2 and found.has(:mesh("A")) and found.has(:mesh("D"))
}
