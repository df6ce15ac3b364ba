import ./hillside { Hillside, Schedule }
import ./streak { Check }
import ./survey
import ./units { Span }

// Each drop is a net and the day from which it yields a third. Nets 0 to 2 are on the north pipe.
fn suspects(drops: [(Int, Int)]) -> List<Suspect> {
  site = Hillside { schedule: each(Schedule.all), seed: each(1, 2, 3), noise: 10, days: 200 }
  known = site.history((net, day) => {
    if drops.any(drop => drop.0 == net and day >= drop.1) { 33 } else { 100 }
  })

  of(known, survey.of(known)).map(case => case.suspect(known))
}

test "connected nets that drop together point to their pipe" {
  expect suspects([(0, 100), (1, 100), (each(1, 2), 100)]) == [:pipe("north")]
}

test "connected nets that drop weeks apart get a case each" {
  expect suspects([(0, 100), (1, 150)]) == [:mesh("A"), :mesh("B")]
}

test "nets that drop together on different pipes get a case each" {
  found = suspects([(0, 100), (3, 100)])
  expect found.size == 2 and found.has(:mesh("A")) and found.has(:mesh("D"))
}

// A net that's short at three readings from this day on.
fn short_from(day: Int, days_each: Int) -> Track {
  var followed = Track()
  for start in day..day + 3 * days_each by days_each {
    span = Span { start, end: start + days_each }
    followed.add(Check { span, caught: 30, expected: 100, verdict: :short, sure_since: start })
  }

  followed
}

// A tears by itself, and then the pipe of B and C breaks. C is seldom read, so it fits both.
test "two nets that drop together share a case, even if one also fits an earlier drop" {
  known = Hillside { days: 0 }.history((_, _) => 100)
  found = of(known, [short_from(100, 3), short_from(115, 3), short_from(105, 14)])
  expect found.map(case => case.suspect(known)) == [:pipe("north")]
}

type DropDay = Int where 0 <= it <= 40
type Gap = Int where 3 <= it <= 7

test "cases are the chains of drops that overlap on a pipe" (drops: [(DropDay, Gap); 7]) {
  site = Hillside { days: 0, pipes: ["north", "North", "north", "north", "south", none, none] }
  found = of(site.history((_, _) => 100), drops.map(((day, gap)) => short_from(day, gap)))

  // Only the first four nets share a pipe. Each drop has a case open after three readings.
  var chain = [0, 1, 2, 3, 4, 5, 6]
  for _ in 0..4 {
    for a, (a_day, a_gap) in drops[..4] {
      for b, (b_day, b_gap) in drops[..4] {
        if a_day < b_day + 3 * b_gap and b_day < a_day + 3 * a_gap {
          chain[a] = min(chain[a], chain[b])
        }
      }
    }
  }

  case_of = List.filled_by(
    7,
    net => found.find_where(case => case.members.any(member => member.net == net)),
  )
  for a in 0..7 {
    for b in 0..a { expect (case_of[a] == case_of[b]) == (chain[a] == chain[b]) }
  }

  expect found.filter_map(case => case.members.map(member => member.fault.opened).min()).is_sorted()
}
