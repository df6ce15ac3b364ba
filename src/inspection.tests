import ./hillside { Hillside }
import ./survey

test "stops are ranked by their loss, and walked by distance" {
  site = Hillside { pipes: [none, none, none, none, none, none, none, none] }
  left = [0, 100, 65, 100, 100, 100, 100, 60]
  known = site.history((net, day) => if day > 100 { left[net] } else { 100 })
  ranked = stops(known, survey.of(known))
  expect ranked.map(stop => stop.suspect) == [:mesh("A"), :mesh("H"), :mesh("C")]
  expect walking_order(known, ranked).map(stop => stop.suspect)
    == [:mesh("A"), :mesh("C"), :mesh("H")]
}

test "a repair from before a fault says nothing about it" {
  var known = Hillside { days: 200 }.history((net, day) => {
    if net == 0 and (40 < day <= 90 or day > 150) { 40 } else { 100 }
  })

  known.add_repair("A", Date.from_day_number(60), "")
  expect stops(known, survey.of(known)).map(stop => stop.jobs[0].failed_repair) == [none]
}

test "a net is overdue after two weeks" {
  known = Hillside {}.history((_, _) => 100)
  days = each(14, 15)
  found = notice(known.nets[0], survey.of(known)[0], 150 + days)
  expect (found is some(:overdue)) == (days == 15)
}

// The job for net A, which is repaired on day 90 and yields `first` percent, and `then` from
// day 120.
fn job_after_repair(first: Int, then: Int) -> Job {
  var known = Hillside { days: 240, is_steady: true }.history((net, day) => {
    if net != 0 or day <= 60 { 100 } else if day <= 120 { first } else { then }
  })

  known.add_repair("A", Date.from_day_number(90), "")
  stops(known, survey.of(known))[0].jobs[0]
}

test "a net that gives out after a failed repair isn't still said to be at 60%" {
  tally = job_after_repair(60, 0).tally
  expect tally.caught.units * 100 / tally.expected.units == 12
}

type ShortPercent = Int where 0 <= it < 70

test "the round counts every day since a failed repair" (first: ShortPercent, then: ShortPercent) {
  // A sound net would catch 80 liters a day.
  tally = job_after_repair(first, then).tally
  expect (tally.days, tally.caught.units) == (150, 80 * (30 * first + 120 * then))
}
