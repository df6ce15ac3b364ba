import ./hillside { Hillside, ShortPercent }
import ./streak { Check }
import ./survey
import ./units { Span }

test "stops are ranked by their loss, and walked by distance" {
  site = Hillside { pipes: [none, none, none, none, none, none, none, none] }
  left = [0, 100, 65, 100, 100, 100, 100, 60]
  known = site.history((net, day) => if day > 100 { left[net] } else { 100 })
  ranked = stops(known, survey.of(known))
  expect ranked.map(stop => stop.suspect) == [:mesh("A"), :mesh("H"), :mesh("C")]
  expect walking_order(known, ranked).map(stop => stop.suspect)
    == [:mesh("A"), :mesh("C"), :mesh("H")]
}

test "a repair from before a fault says nothing about it" {
  var known = Hillside { days: 200 }.history((net, day) => {
    if net == 0 and (40 < day <= 90 or day > 150) { 40 } else { 100 }
  })

  known.add_repair("A", Date.from_day_number(60), "")
  expect stops(known, survey.of(known)).map(stop => stop.jobs[0].failed_repair) == [none]
}

// What the round would be concerned about in net A, on this day.
fn concern_on(day: Day, known: History, followed: Track) -> Concern? {
  notice(known.nets[0], followed, repairs.latest(known, 0, followed), day)?.concern
}

test "a net is overdue after two weeks" {
  known = Hillside {}.history((_, _) => 100)
  days = each(14, 15)
  found = concern_on(150 + days, known, survey.of(known)[0])
  expect (found is some(:overdue)) == (days == 15)
}

// The job for net A, which is repaired on day 90 and yields `first` percent, and `then` from
// day 120.
fn job_after_repair(first: Int, then: Int) -> Job {
  var known = Hillside { days: 240, is_steady: true }.history((net, day) => {
    if net != 0 or day <= 60 { 100 } else if day <= 120 { first } else { then }
  })

  known.add_repair("A", Date.from_day_number(90), "")
  stops(known, survey.of(known))[0].jobs[0]
}

test "a net that gives out after a failed repair isn't still said to be at 60%" {
  tally = job_after_repair(60, 0).tally
  expect tally.caught.units * 100 / tally.expected.units == 12
}

test "the round counts every day since a failed repair" (first: ShortPercent, then: ShortPercent) {
  // A sound net would catch 80 liters a day.
  tally = job_after_repair(first, then).tally
  expect (tally.days, tally.caught.units) == (150, 80 * (30 * first + 120 * then))
}

// A net with no neighbor any more, that was due 100 liters at each of these weekly readings.
fn concern_after(catches: [Liters], repair_days: [Day]) -> Concern? {
  var known = Hillside { pipes: [none], days: 30 }.history((_, _) => 100), followed = Track()
  for day in repair_days { known.add_repair("A", Date.from_day_number(day), "") }
  for week in 0..catches.size + 2 {
    span = Span { start: 7 * week, end: 7 * week + 7 }
    followed.add(match catches.get(week) {
      some(caught) => Check { span, caught, expected: 100, verdict: :usual }
      none => Check { span, caught: 900, verdict: :no_neighbor }
    })
  }

  concern_on(30, known, followed)
}

test "a net with no neighbor is to be relearned if it made 150% since its latest repair" {
  expect concern_after([100, 120, 180], [7]) == :unsettled
  expect concern_after([100, 120, 179.99], [7]) == :no_neighbor
  expect concern_after([100, 120, 180], [0, 1]) == :unsettled
  expect concern_after([300, 140, 140], [0, 7]) == :no_neighbor
  expect concern_after([200, 200], [14]) == :no_neighbor
  expect concern_after([200, 200], []) == :no_neighbor
}

// A tears on day 60, and its neighbors are relearned on day 120.
test "a net that's still learning is to be relearned only if it has a case and an unjudged repair" {
  repair_day: Day? = each(none, 90, 120)
  var known = Hillside { pipes: [none, none, none] }.history((net, day) => {
    if net == 0 and day > 60 { 40 } else { 100 }
  })

  for name in ["B", "C"] { known.relearn(name, Date.from_day_number(120)) }
  if repair_day is some(day) { known.add_repair("A", Date.from_day_number(day), "") }
  expect concern_on(150, known, survey.of(known)[0])
    == if repair_day == 120 { :unsettled } else { :learning }

  known.relearn("A", Date.from_day_number(147))
  expect concern_on(150, known, survey.of(known)[0]) == :learning
}
