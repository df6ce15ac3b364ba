import time { Date }
import ./hillside { Hillside, Schedule }
import ./survey
import ./units { Day }

// Net A tears on day 100, and yields `after(day)` percent from day 150. The others yield `weather`.
fn outcomes(repair_days: [Day], weather: Int = 100, after: fn(Int) -> Int) -> List<Outcome> {
  site = Hillside { schedule: each(Schedule.all), seed: each(1, 2, 3), days: 260 }
  var known = site.history((net, day) => {
    if day > 150 {
      return if net == 0 { after(day) } else { weather }
    }

    if net == 0 and day > 100 { 40 } else { 100 }
  })

  for day in repair_days { known.add_repair("A", Date.from_day_number(day), "") }
  tracks = survey.of(known)
  known.repairs.map(repair => outcome(known, repair, 0, tracks[0]))
}

test "a repair that worked stays a success if the net tears again" {
  expect outcomes([150], day => if day < 210 { 100 } else { 40 }) is [:restored(_)]
}

test "a repair that failed gets no credit for the one that worked" {
  expect outcomes([200, 150], day => if day > 200 { 100 } else { 40 })
    is [:not_restored(_), :restored(_)]
}

test "a repair that's soon followed by another isn't judged" {
  expect outcomes([149, 150], _ => 100) is [:superseded, :restored(_)]
}

test "a repair waits through a dry spell" {
  expect outcomes([160], weather: 0, _ => 0) == [:waiting]
}

test "a repair can't be judged before the usual yield is known" {
  expect outcomes([1], _ => 100) == [:no_baseline]
}
