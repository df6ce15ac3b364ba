import ./hillside { AnyNet, Change, Hillside, Schedule, ShortPercent }
import ./history { Entry, NetSheet, Setup }
import ./survey
import ./tank { Reading }

// These two changes leave the net's readings as they are.
type Decision = Change where it is :relearned | :retired

type Mishap =
  | changed(AnyNet, Decision, day: u8)
  | repaired(AnyNet, day: u8)
  | unread(AnyNet, from: u8, days: u8)
  | misread(AnyNet, day: u8, liters: u8, is_emptied: Bool, overflowed: Bool)

fn suffer(edit known: History, mishap: Mishap) {
  match mishap {
    :changed(net, kind, day) => hillside.change(edit known, net, kind, day)
    :repaired(net, day) =>
      known.add_repair(known.nets[net].setup.name, Date.from_day_number(day), "")
    :unread(net, from, days) => for day in Int(from)..Int(from) + days {
      _ = known.nets[net].tank.forget(Date.from_day_number(day))
    }
    :misread(net, day, liters, is_emptied, overflowed) => {
      found = Liters(Int(liters))
      left: Liters = if is_emptied { 0 } else { found }
      reading = Reading { date: Date.from_day_number(day), found, left, overflowed, capacity: 900 }
      _ = known.add([Entry { net, reading }], replace: true)
    }
  }
}

// The replay checks at run time that it takes readings and relearning in order.
test "no untidy history stops the replay or a report" (
  schedule: Schedule,
  seed: u8,
  yields: [[u8; 4]; 6],
  mishaps: List<Mishap>,
) {
  site = Hillside { schedule, seed, days: 239, capacity: 900, noise: 20 }
  var known = site.history((net, day) => yields[net][day / 60])
  for mishap in mishaps { suffer(edit known, mishap) }

  tracks = survey.of(known)
  expect case_list(known, tracks).lines().size == 1 + tracks.sum(followed => followed.faults.size)
  expect repair_list(known, tracks).lines().size == 1 + known.repairs.size
  expect not round(known, tracks, 5).is_empty()
  jobs = inspection.stops(known, tracks).flat_map(stop => stop.jobs)
  for id, followed in tracks {
    // Each open fault is on the round once, unless the net is retired or its repair is waiting.
    listed = jobs.count(job => job.net == id)
    is_open = followed.is_faulty() and not known.nets[id].setup.is_retired
    is_waiting = repairs.latest(known, id, followed)?.outcome is some(:waiting)
    expect listed == Int(is_open) or (listed == 0 and is_waiting)
    expect periods(followed).lines().size == max(known.nets[id].tank.readings.size, 1)
  }
}

// The round's two lines for A, which is due 80 liters on a foggy day and is read every third day.
// It tears on day 30, and then yields these percentages. A period with none has no fog.
fn lines_for(yields: [ShortPercent?], repair_day: Day? = none) -> List<Text> {
  site = Hillside { days: 30 + 3 * yields.size, is_steady: true }
  var known = site.history((net, day) => {
    if day <= 30 { return 100 }
    share = yields[(day - 31) / 3] else return 0
    if net == 0 { share } else { 100 }
  })

  if repair_day is some(day) { known.add_repair("A", Date.from_day_number(day), "") }
  text = round(known, survey.of(known), 5)
  text.lines()[1..3].map(line => copy line)
}

test "the round gives the loss of the last four foggy weeks, whatever came before" (
  first: [ShortPercent; 6],
  later: [ShortPercent?; 20],
  is_repaired: Bool,
) {
  yields = first.map(share => some(share)) + later
  counted = yields[Int(is_repaired)..].filter_map(share => share)
  recent = counted.last_items(10)
  (overall, lately) = (counted.sum() / counted.size, recent.sum() / recent.size)
  loss = (100 * recent.size - recent.sum()).mul_div(80, 100 * recent.size, :half_up)
    else panic("the numbers are small")

  state = if is_repaired {
    "still at {overall}% of usual after the repair of 1970-02-03"
  } else {
    "at {overall}% of usual since 1970-01-31"
  }

  ending = if (overall - lately).abs() < 10 { "" } else { ", and lately at {lately}%" }
  expect lines_for(yields, if is_repaired { 33 } else { none }) == [
    "1. Check the mesh and gutter of A: about {loss} L lost per foggy day",
    "   A is {state}{ending}",
  ]
}

test "the recent yield is given if it's ten points off, either way" {
  (first, then, state) = each(
    (60, 42, "51% of usual since 1970-01-31"),
    (61, 42, "51% of usual since 1970-01-31"),
    (62, 42, "52% of usual since 1970-01-31, and lately at 42%"),
    (24, 42, "33% of usual since 1970-01-31"),
    (23, 42, "32% of usual since 1970-01-31, and lately at 42%"),
  )

  yields = List.filled_by(20, at => ShortPercent.of(if at < 10 { first } else { then }))
  expect lines_for(yields)[1] == "   A is at {state}"
}

type Gap = Int where 1 <= it <= 14

// What a lone net catches, whose ordinary catch is 300 liters a day.
table Spell | daily: Liters | overflowed: Bool {
  clear     | 0             | false
  thin      | 99.99         | false
  spilled   | 10            | true
  foggy     | 300           | false
}

test "a net that has caught too little to learn for four weeks is named, with the day it began" (
  earlier: List<(Gap, Spell)>,
  latest: List<Gap>,
) {
  var known = History(), day = 0
  known.set_up(NetSheet { setups: [Setup { name: "A", x: 0, y: 0, capacity: 5000 }] })

  var thin_since = 0
  start: List<(Gap, Spell)> = [(1, :foggy), (4, :foggy)]
  for (days, kind) in start + earlier + latest.map(days => (days, Spell.thin)) {
    day += days
    reading = Reading {
      date: Date.from_day_number(day),
      found: kind.daily * days,
      left: 0,
      overflowed: kind.overflowed,
      capacity: 5000,
    }

    _ = known.add([Entry { net: 0, reading }])
    if kind is :spilled | :foggy { thin_since = day }
    line: Text = if day - thin_since < 28 {
      "Still learning: A"
    } else {
      "Catching too little to learn. If the fog and net are as usual, relearn: A {date(thin_since)}"
    }

    if kind is not :spilled {
      expect round(known, survey.of(known), 5).lines()[2..] == [line]
    }
  }
}

const relearn_heading =
  "Can't be judged since the repair. If the net and its neighbors are sound, relearn: "

type TenthToHalf = Int where 10 <= it <= 50

// B is mended at one of its readings, and all nets are sound from then on. Either it was poor from
// the start, or it tore on day 100 and the others are relearned. For other days, see README.md.
test "doing what the round says after a repair leaves no sound net on it" (
  schedule: Schedule,
  seed: u8,
  percent: TenthToHalf,
  has_torn: Bool,
) {
  site = Hillside { pipes: [none, none, none], schedule, seed, days: 330, is_steady: true }
  var known = site.history((_, _) => 100)
  mended = known.nets[1].tank.readings.first_where(reading => reading.day() >= 150)?.date
    else panic("there are readings until the end")
  hillside.scale_readings(
    edit known,
    1,
    percent,
    if has_torn { 100 } else { 0 },
    mended.day_number(),
  )
  known.add_repair("B", mended, "")
  if has_torn {
    for name in ["A", "C"] { known.relearn(name, mended) }
  }

  // On mismatched days a poor start's repair can be confirmed first, and then it isn't listed.
  tracks = survey.of(known)
  is_restored = repairs.outcome(known, known.repairs[0], 1, tracks[1]) is :restored(_)
  expect not is_restored or (schedule is not :together and not has_torn)
  expect round(known, tracks, 5).ends_with("{relearn_heading}B {mended}\n") == not is_restored

  known.relearn("B", mended)
  expect inspection.stops(known, survey.of(known)).is_empty()
}

// A slow model of `plan`, from the words of README.md and NOTES.md. Amounts are in hundredths of a
// liter.
data ModelRow { net: Net, wet: Int, lasts: Int, due: Int, overflows: Int, spilled: Int }

fn model_days(net: Net, level: Int, wet: Int) -> Int {
  for days in reverse 1..=14 {
    if level + days * wet * 100 < net.setup.capacity.units { return days }
  }

  1
}

fn model_row(net: Net, followed: Track) -> ModelRow? {
  readings = net.tank.readings
  latest = try readings.last()
  relearned = net.relearn_dates.map(on => on.day_number()).max() else 0
  var rates = List<Int>(), overflows = 0, spilled = 0
  for at in 1..readings.size {
    (start, end) = (readings[at - 1].day(), readings[at].day())
    if end < latest.day() - 365 or start < relearned { continue }
    caught = max(readings[at].found.units - readings[at - 1].left.units, 0)
    expected = followed.checks[at - 1].expected?.units else 0
    overflowed = readings[at].overflowed or readings[at].found == readings[at].capacity
    tenths = max(caught * if overflowed { 15 } else { 10 }, expected * 10)
    is_left_out = overflowed and caught == 0 and followed.checks[at - 1].expected is none
    if not is_left_out { rates.push(tenths.ceil_div(1000 * (end - start))) }
    if not overflowed { continue }

    overflows += 1
    is_torn = followed.faults.any(fault => {
      closed = if fault.ending is some(:recovered(_, on) | :relearned(on)) { on } else { end }
      max(start, fault.since) < min(end, closed)
    })

    if expected > caught and not is_torn { spilled += expected - caught }
  }

  falling = rates.sorted().reversed()
  wet = if rates.size > 2 { max(falling[2], try rates.last()) } else { try falling.first() }
  due = latest.day() + model_days(net, latest.left.units, wet)
  ModelRow { net, wet, lasts: model_days(net, 0, wet), due, overflows, spilled }
}

// The columns are only one space apart.
fn model_plan(known: History, tracks: [Track], latest: Day, next: Day) -> List<Text> {
  var rows = List<ModelRow>(), unplanned = List<Text>()
  for id, net in known.nets {
    if net.setup.is_retired { continue }
    row = model_row(net, tracks[id]) else {
      unplanned.push(net.setup.name)
      continue
    }

    rows.insert(rows.count(other => other.due <= row.due), row)
  }

  var lines: List<Text> = ["Emptying plan, from readings up to {date(latest)}"]
  if rows.size > 0 {
    lines.push("Net Tank Wet day Lasts Empty by Overflows Spilled L")
  }

  var small = List<Text>()
  for row in rows {
    setup = row.net.setup
    lines.push(
      "{setup.name} {exact(setup.capacity)} {row.wet} {row.lasts} {date(row.due)} "
        + "{row.overflows} {(row.spilled + 50) / 100}"
    )
    if row.lasts < 7 { small.push("{setup.name} needs over {7 * row.wet} L") }
  }

  if small.size > 0 { lines.push("Too small to last a week: {small.join(", ")}") }
  if unplanned.size > 0 {
    lines.push("Too few readings to plan: {unplanned.join(", ")}")
  }

  for day in latest + 1..next {
    if rows.all(row => row.due > day) { continue }
    var names = List<Text>()
    for edit row in rows {
      if row.due >= next { continue }
      names.push(row.net.setup.name)
      row.due = day + row.lasts
    }

    lines.push("Empty on {date(day)}: {names.join(", ")}")
  }

  lines + ["Read all tanks on {date(next)}"]
}

type DaysAhead = Int where 1 <= it <= 28

test "the plan agrees with a slow model, on any untidy history" (
  schedule: Schedule,
  seed: u8,
  is_long: Bool,
  yields: [[u8; 4]; 6],
  mishaps: List<Mishap>,
  new_tanks: [u8; 6],
  ahead: DaysAhead,
) {
  site = Hillside {
    schedule,
    seed,
    days: if is_long { 450 } else { 200 },
    capacity: 900,
    noise: 20,
  }

  var known = site.history((net, day) => if day < 50 { 100 } else { yields[net][day / 50 % 4] })
  for mishap in mishaps { suffer(edit known, mishap) }
  for id, size in new_tanks {
    known.nets[id].setup.capacity = Liters.units(1 + Int(size) * 1250)
  }

  tracks = survey.of(known)
  latest = known.latest_day() else return
  printed = emptying_plan(known, tracks, Date.from_day_number(latest + ahead))
  expect printed.lines().map(line => line.words().list().join(" "))
    == model_plan(known, tracks, latest, latest + ahead)
}

// A slow model of `totals --by-month`, from the words of README.md and NOTES.md. This gives each
// month's part of a reading, in hundredths of a liter.
fn model_parts(readings: [Reading], at: Size) -> Map<Text, Int> {
  end = readings[at].day()
  (start, left) = if at == 0 {
    (end - 1, 0)
  } else {
    (readings[at - 1].day(), readings[at - 1].left.units)
  }

  water = max(readings[at].found.units - left, 0)
  var days = Map<Text, Int>(), parts = Map<Text, Int>()
  for day in start + 1..=end { days.increment(date(day)[..7]) }
  if days.size == 1 { return Map.of_pairs([(days.keys()[0], water)]) }

  all = end - start
  for month, own in days { parts[month] = (water * own + 50 * all) / (100 * all) * 100 }
  for month in days.keys().reversed() {
    loop {
      step = (water - parts.values().sum()).sign()
      is_whole = parts[month] % 100 == 0
      is_past_share = (parts[month] * all - water * days[month]) * step >= 0
      if step == 0 or (is_whole and is_past_share) { break }
      parts[month] += step
    }
  }

  parts
}

// The columns are only one space apart.
fn model_months(known: History) -> List<Text> {
  var amounts = Map<(Text, Text), Int>(), minimums = Set<(Text, Text)>()
  for net in known.nets {
    readings = net.tank.readings
    for at, reading in readings {
      has_fallen = at > 0 and reading.found < readings[at - 1].left
      is_minimum = reading.overflowed or reading.found == reading.capacity or has_fallen
      for month, amount in model_parts(readings, at) {
        for name in [net.setup.name[..], "Total"] {
          amounts.get_or_insert((month, name), 0) += amount
          if is_minimum { _ = minimums.add((month, name)) }
        }
      }
    }
  }

  if amounts.is_empty() { return ["There are no readings yet."] }

  var lines: List<Text> = ["Month Net Liters"]
  for month in Set.of(amounts.keys().map(key => copy key.0)).keys().sorted() {
    for name in known.nets.map(net => "{net.setup.name}") + ["Total"] {
      amount = amounts.get((month, name)) else continue
      ending = if minimums.has((month, name)) { " or more" } else { "" }
      lines.push("{month} {name} {exact(Liters.units(amount))}{ending}")
    }
  }

  lines
}

// From late in 1971 until the spring of 1973, which takes in two new years and a leap day.
type AnyDay = Int where 700 <= it <= 1200

data Visit {
  net: AnyNet,
  day: AnyDay,
  hundredths: u16,
  is_whole: Bool,
  percent_left: ShortPercent,
  overflowed: Bool,
}

// The nets aren't in alphabetical order, and one is retired. Each reading is added by itself.
fn visited(visits: [Visit]) -> History {
  names: List<Text> = ["F", "B", "D", "A", "E", "C"]
  var known = History()
  setups = names.map(name => Setup { name, x: 0, y: 0, capacity: 600, is_retired: name == "D" })
  known.set_up(NetSheet { setups })
  for visit in visits {
    drawn = min(Liters.units(Int(visit.hundredths)), 600)
    found = if visit.is_whole { Liters(drawn.to_int(:floor)) } else { drawn }
    reading = Reading {
      date: Date.from_day_number(visit.day),
      found,
      left: Liters.units(found.units * visit.percent_left / 69),
      overflowed: visit.overflowed,
      capacity: 600,
    }

    _ = known.add([Entry { net: visit.net, reading }], replace: true)
  }

  known
}

test "the totals by month agree with a slow model" (visits: List<Visit>) {
  known = visited(visits)
  expect monthly_totals(known).lines().map(line => line.words().list().join(" "))
    == model_months(known)
}

test "the totals by month don't depend on the order in which readings came" (
  drawn: List<Visit>,
  turns: [u8; 16],
) {
  // Two readings for one day would be a correction, and then the later one stands.
  visits = Map.of(drawn, visit => ((visit.net, visit.day), visit)).values()
  shuffled = visits.reversed().sorted_by(visit => turns[visit.day % 16])
  expect monthly_totals(visited(shuffled)) == monthly_totals(visited(visits))
}
