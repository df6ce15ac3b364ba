import time { Date }
import ./hillside { Hillside, Schedule, UnderUsual }
import ./survey
import ./units { Day, Span, Volume }
import ./verdict

// Net A tears on day 100, and yields `after(day)` percent from day 150. The others yield `weather`.
fn outcomes(repair_days: [Day], weather: Int = 100, after: fn(Int) -> Int) -> List<Outcome> {
  site = Hillside { schedule: each(Schedule.all), seed: each(1, 2, 3), days: 260 }
  var known = site.history((net, day) => {
    if day > 150 {
      return if net == 0 { after(day) } else { weather }
    }

    if net == 0 and day > 100 { 40 } else { 100 }
  })

  for day in repair_days { known.add_repair("A", Date.from_day_number(day), "") }
  tracks = survey.of(known)
  known.repairs.map(repair => outcome(known, repair, 0, tracks[0]))
}

test "a repair that worked stays a success if the net tears again" {
  expect outcomes([150], day => if day < 210 { 100 } else { 40 }) is [:restored(_)]
}

test "a repair that failed gets no credit for the one that worked" {
  expect outcomes([200, 150], day => if day > 200 { 100 } else { 40 })
    is [:not_restored(_), :restored(_)]
}

test "a repair that's soon followed by another isn't judged" {
  expect outcomes([149, 150], _ => 100) is [:superseded, :restored(_)]
}

test "a repair waits through a dry spell" {
  expect outcomes([160], weather: 0, _ => 0) == [:waiting]
}

test "a repair can't be judged before the usual yield is known" {
  expect outcomes([1], _ => 100) == [:no_baseline]
}

// Net A tears on day 30, and yields `percent` from its repair on day 60. The tanks are read daily
// until then, so the usual yield that's learned is the true one.
fn after_repair(site: Hillside, percent: Int) -> (Outcome, Track) {
  var known = Hillside { ..site, schedule_from: 60, days: 240 }.history((net, day) => {
    if net != 0 or day <= 30 { 100 } else if day <= 60 { 40 } else { percent }
  })

  known.add_repair("A", Date.from_day_number(60), "")
  followed = survey.of(known)[0]
  (outcome(known, known.repairs[0], 0, followed), followed)
}

// Net A is repaired on day 90, in steady fog, and then yields `after(day)` percent.
fn steady_repair(after: fn(Int) -> Int) -> History {
  var known = Hillside { days: 300, is_steady: true }.history((net, day) => {
    if net != 0 or day <= 60 { 100 } else if day <= 90 { 40 } else { after(day) }
  })

  known.add_repair("A", Date.from_day_number(90), "")
  known
}

fn first_outcome(known: History) -> Outcome {
  outcome(known, known.repairs[0], 0, survey.of(known)[0])
}

test "two lucky readings don't restore a net that stays at 75%" {
  known = steady_repair(day => if 201 < day <= 207 { 86 } else { 75 })
  expect first_outcome(known) is :partly_restored(_)
}

test "a partial repair keeps its result if the net tears again, or is relearned" {
  is_relearned = each(false, true)
  var known = steady_repair(day => if day <= 249 { 78 } else { 20 })
  if is_relearned { known.relearn("A", Date.from_day_number(249)) }
  expect first_outcome(known) is :partly_restored(_)
}

type PartialPercent = Int where 71 <= it <= 80
type LaterPercent = Int where 0 <= it <= 110

test "nothing in the last three weeks overrules half a year of partial yield" (
  percent: PartialPercent,
  weeks: [LaterPercent; 3],
  is_relearned: Bool,
) {
  var known = steady_repair(day => if day <= 279 { percent } else { weeks[(day - 280) / 7] })
  if is_relearned { known.relearn("A", Date.from_day_number(291)) }

  // Whatever the result is, it rests on that half year.
  expect first_outcome(known) is :partly_restored(tally) | :not_restored(tally)
    and tally.days >= 189
}

test "a late tear doesn't overrule half a year that a dip took under 70%" {
  known = steady_repair(day => if day <= 279 { 71 } else { [10, 100, 0][(day - 280) / 7] })
  expect first_outcome(known) is :not_restored(tally) and tally.days >= 189
}

test "no reading days make a net that's under 85% restored or recovered" (
  schedule: Schedule,
  seed: u8,
  percent: UnderUsual,
  has_small_tanks: Bool,
) {
  site = Hillside { schedule, seed, capacity: if has_small_tanks { 600 } else { 100_000 } }
  (found, followed) = after_repair(site, percent)
  expect found is not :restored(_)
  expect followed.faults.size == 1 and followed.is_faulty()
}

test "a good repair is confirmed, even if the tanks overflow now and then" {
  schedule = each(Schedule.all)

  // About one reading in ten fills a small tank.
  small: Volume = match schedule {
    :together => 400
    :irregular => 600
    :in_turns | :lopsided => 850
  }

  site = Hillside { schedule, seed: u8(each(0..10)), capacity: each(small, 100_000) }
  (found, followed) = after_repair(site, 100)
  expect found is :restored(_)
  expect followed.faults.size == 1 and not followed.is_faulty()
}

type Weeks = Int where 3 <= it <= 8

test "a neighbor's passing fault doesn't make a poor repair look good" (
  schedule: Schedule,
  seed: u8,
  weeks_blocked: Weeks,
) {
  site = Hillside { pipes: [none, none, none], schedule, seed, schedule_from: 60, days: 200 }
  known = site.history((net, day) => {
    if net == 1 and 100 < day <= 100 + 7 * weeks_blocked { return 0 }
    if net != 0 or day <= 30 { 100 } else if day <= 114 { 20 } else { 84 }
  })

  // Once the neighbor has recovered it's asked again, but its faulty time mustn't count.
  tracks = survey.of(known)
  for fault in tracks[1].faults {
    some(:recovered(_, day)) = fault.ending else continue
    expect not (tracks[0].faults[0].ending is some(:recovered(_, on)) and on > day)
  }
}

test "a repair to 90% is confirmed in the end, though no two tanks are read together" {
  (found, _) = after_repair(Hillside { schedule: :in_turns, seed: u8(each(0..10)) }, 90)
  expect found is :restored(_)
}

test "each repair of a net that had no case is judged" {
  var known = Hillside {}.history((_, _) => 100)
  for day in [60, 120] { known.add_repair("A", Date.from_day_number(day), "") }
  followed = survey.of(known)[0]
  expect known.repairs.map(repair => outcome(known, repair, 0, followed))
    is [:restored(_), :restored(_)]
}

// The outcome of readings that are each due 100 liters, and are sure of nothing.
fn estimated(catches: [Volume], days_each: Int) -> Outcome {
  outcome_of(List.filled_by(catches.size, at => {
    span = Span { start: at * days_each, end: (at + 1) * days_each }
    Check { span, caught: catches[at], expected: 100, verdict: verdict.grade(catches[at], 100) }
  }))
}

test "after three readings and two weeks, an estimate can fail a repair but not pass it" {
  expect estimated([50, 50], 10) is :waiting
  expect estimated([50, 50, 50], 4) is :waiting
  expect estimated([50, 50, 50], 5) is :not_restored(_)
  expect estimated([80, 80, 80], 5) is :partly_restored(_)
  expect estimated([100, 100, 100], 5) is :waiting
}
