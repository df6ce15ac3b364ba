import time
import ./hillside { AnyNet, Change, Hillside, Schedule, ShortPercent, UnderUsual }
import ./history { Meters, Name }
import ./tank
import ./units { Volume }

// Has a net's name once for each fault that it has had.
fn faulty_nets(known: History) -> Text {
  var names = ""
  for id, followed in of(known) {
    names.add(known.nets[id].setup.name.repeat(followed.faults.size))
  }

  names
}

type Percent = Int where 0 <= it <= 100

expect of(History()).is_empty()

test "no weather, reading days or tank size opens a fault on sound nets" (
  schedule: Schedule,
  seed: u8,
  weekly_fog: [Percent; 22],
  has_small_tanks: Bool,
) {
  site = Hillside { schedule, seed, capacity: if has_small_tanks { 400 } else { 100_000 } }
  expect faulty_nets(site.history((_, day) => weekly_fog[day / 7])) == ""
}

test "a dry spell in which some nets still catch a little opens no fault" {
  site = Hillside { schedule: each(Schedule.all), seed: each(1, 2, 3), noise: 15, days: 300 }
  known = site.history((net, day) => if day < 100 { 100 } else if net == 0 { 0 } else { 12 })
  expect faulty_nets(known) == ""
}

// What a net catches in a dry spell, and in real fog, as percentages for `Hillside.history`.
type Trickle = Int where 0 <= it <= 60
const real_fog = 3000

test "a dry start sets nothing that's expected, however long or uneven it is" (
  schedule: Schedule,
  seed: u8,
  dry_days: u8,
  monthly_trickle: [[Trickle; 6]; 9],
) {
  fog_day = Int(dry_days) + 1
  known = Hillside { schedule, seed, days: fog_day + 200 }.history((net, day) => {
    if day < fog_day { return monthly_trickle[day / 30][net] }
    if net == 1 and day > fog_day + 130 { real_fog / 4 } else { real_fog }
  })

  expect faulty_nets(known) == "B"
  tracks = of(known)
  expect tracks[1].faults[0].opened > fog_day + 130

  // Tanks that are read together leave only rounding between what's expected and what's caught.
  for checked in tracks[0].checks {
    if schedule is :together and checked.expected is some(expected) {
      expect (expected - checked.caught).abs() < 1
    }
  }
}

type DryDays = Int where 0 <= it <= 100

test "no round has a case while the first fog is coming in" (
  schedule: Schedule,
  seed: u8,
  dry_days: DryDays,
  trickle: [Trickle; 6],
) {
  var known = Hillside { schedule, seed, days: dry_days + 35 }.history((net, day) => {
    if day <= dry_days { trickle[net] } else { real_fog }
  })

  for day in reverse dry_days..=dry_days + 35 {
    expect faulty_nets(known) == ""
    for edit net in known.nets { _ = net.tank.forget(time.Date.from_day_number(day)) }
  }
}

// A and B are put up, or else relearned, in a dry spell in which A catches more than its share.
test "nets that start out in a later dry spell aren't learned from it" {
  site = Hillside { pipes: [none, none, none, none], schedule: each(Schedule.all), days: 300 }
  var known = site.history((net, day) => {
    if day < 80 or day > 200 { real_fog } else if net == 0 { 60 } else { 30 }
  })

  start = each(Change.put_up, :relearned)
  for net in 0..2 { hillside.change(edit known, net, start, 100) }
  expect faulty_nets(known) == ""
}

// E and F are put up on day 102, and the dry spell that began on day 90 isn't over.
test "nets that are put up in a later dry spell get no case while it lasts" {
  var known = Hillside { days: 220, is_steady: true }.history((net, day) => {
    if day <= 90 { 100 } else if net == 5 and day > 150 { 2 } else { 5 }
  })

  for net in 4..6 { hillside.put_up(edit known, net, 102) }
  expect faulty_nets(known) == ""
}

type Start = Change where it is :put_up | :relearned

test "no trickle gives a case to nets that start out beside two that have known fog" (
  schedule: Schedule,
  seed: u8,
  starts: [(Start, DryDays)?; 4],
  monthly_trickle: [[Trickle; 6]; 8],
) {
  var known = Hillside { schedule, seed, days: 359 }.history((net, day) => {
    if day < 120 { real_fog } else { monthly_trickle[day / 30 - 4][net] }
  })

  for net, start in starts {
    if start is some((kind, days)) { hillside.change(edit known, net, kind, 120 + days) }
  }

  expect faulty_nets(known) == ""
}

test "a freak wet period in or just after a dry start doesn't hide the real fog" {
  site = Hillside { schedule: each(Schedule.all), seed: each(1, 2, 3), days: 260 }
  freak_day = each(30, 60, 64)
  known = site.history((net, day) => {
    if freak_day <= day < freak_day + 3 { return real_fog * 10 }
    if day < 60 {
      return if net == 0 { 60 } else { 30 }
    }

    if net == 1 and day > 190 { real_fog / 4 } else { real_fog }
  })

  expect faulty_nets(known) == "B"
}

test "one freak wet period erases no case" {
  site = Hillside { schedule: each(Schedule.all), seed: u8(each(0..10)), days: 200 }
  freak_days = each(1, 4, 7)
  tracks = [100, 1000].map(freak => {
    known = site.history((net, day) => {
      weather = if 170 <= day < 170 + freak_days { freak } else { 100 }
      if net == 0 and day > 100 { weather * 2 / 5 } else { weather }
    })

    of(known)[0]
  })

  expect tracks[1].is_faulty() and tracks[1].faults == tracks[0].faults
}

test "a tear is still found after a cloudburst, or after a reading with two zeros too many" {
  (is_everywhere, freak_day, percent) = each((true, 12, 1000), (false, 30, 10_000))
  known = Hillside { is_steady: true }.history((net, day) => {
    if (is_everywhere or net == 0) and freak_day - 3 < day <= freak_day { return percent }
    if net == 0 and day > 100 { 30 } else { 100 }
  })

  expect faulty_nets(known) == "A"
}

test "a torn net is found, and its neighbors aren't blamed" {
  schedule = each(Schedule.all)
  opened = List.filled_by(10, seed => {
    site = Hillside { schedule, seed: u8(seed), noise: 15 }
    known = site.history((net, day) => if net == 0 and day > 100 { 45 } else { 100 })
    expect faulty_nets(known) == "A"
    of(known)[0].faults[0].opened
  })

  // On irregular days, about one season in a hundred needs a reading more.
  expect opened.all(day => 107 <= day <= 141)
  expect opened.count(day => day > 135) <= Int(schedule is :irregular)
}

type TearDay = Int where 100 <= it <= 130
type Month = clear | thin | thick

// After a hundred days of ordinary fog, each month has its own weather. The fog is back by day 220.
fn weather_on(day: Int, months: [Month; 4]) -> Int {
  if day < 100 or day >= 220 { return 100 }
  match months[(day - 100) / 30] {
    :clear => 0
    :thin => 50
    :thick => 200
  }
}

test "read together, any shortfall has a fault by its third reading in good fog" (
  seed: u8,
  torn: AnyNet,
  tear_day: TearDay,
  percent: ShortPercent,
  months: [Month; 4],
) {
  site = Hillside { seed, days: 300 }
  tracks = of(site.history((net, day) => {
    weather_on(day, months) * (if net == torn and day > tear_day { percent } else { 100 }) / 100
  }))

  for net, followed in tracks { expect followed.faults.size == Int(net == torn) }
  expect tracks[torn].is_faulty() and tracks[torn].faults[0].opened > tear_day + 6

  // Fog is good if a sound net has over a third of its best catch so far.
  sound = site.history((_, day) => weather_on(day, months)).nets[torn].tank.readings
  catches = sound.map(reading => reading.found.units)
  var good_readings = 0
  for at, reading in sound {
    is_good = catches[..at].all(earlier => earlier < 3 * catches[at])
    if not is_good or not (tear_day + 3 <= reading.day() < tracks[torn].faults[0].opened) {
      continue
    }

    good_readings += 1

    // Only record fog in the last nine periods, which is four weeks, can hold the fault back.
    past = catches[1..at - 8]
    records = catches[at - 8..at + 1].count(fog => {
      past.all(earlier => earlier <= fog) and fog * past.size >= 4 * past.sum()
    })

    expect good_readings < 3 or records >= 2
  }
}

type TornPercent = Int where 0 <= it <= 50

// Whether the net had a usual yield to be judged by, in some period that began by this day.
fn was_learned_by(day: Int, followed: Track) -> Bool {
  followed.checks.any(checked => checked.span.start <= day and checked.expected is not none)
}

// In these seasons, if small tanks are read in turns, F's overflows so often that it's learned
// late.
const seeds_with_slow_f: [u8] = [5, 7, 104, 127, 170]

test "whichever days it's read on, a learned net that loses half its yield gets a fault" (
  schedule: Schedule,
  seed: u8,
  torn: AnyNet,
  tear_day: TearDay,
  percent: TornPercent,
  months: [Month; 4],
  has_small_tanks: Bool,
) {
  site = Hillside {
    schedule,
    seed,
    days: 300,
    capacity: if has_small_tanks { 1200 } else { 100_000 },
  }

  tracks = of(site.history((net, day) => {
    weather_on(day, months) * (if net == torn and day > tear_day { percent } else { 100 }) / 100
  }))

  // A net that tears before it's learned can be taken for a small one, as README.md says.
  is_slow = schedule is :in_turns and has_small_tanks and torn == 5 and seeds_with_slow_f.has(seed)
  is_excused = is_slow and not was_learned_by(tear_day, tracks[torn])
  if is_excused and tracks.all(followed => followed.faults.is_empty()) { return }

  for net, followed in tracks { expect followed.faults.size == Int(net == torn) }
  expect tracks[torn].is_faulty() and tracks[torn].faults[0].opened > tear_day
}

test "a net that tears before its overflows let it be learned is taken for a small one" {
  site = Hillside { schedule: :in_turns, seed: 7, days: 300, capacity: 1200 }
  known = site.history((net, day) => if net == 5 and day > 100 { 50 } else { 100 })
  expect not was_learned_by(100, of(known)[5]) and was_learned_by(300, of(known)[5])
  expect faulty_nets(known) == ""
}

test "a torn net is found when all its neighbors overflow" {
  known = Hillside { capacity: 600 }.history((net, day) => {
    if day < 60 or net == 0 { 100 } else { 1000 }
  })

  expect faulty_nets(known) == "A"
}

type SmallTank = Volume where 1 <= it <= 100

// From day 100 on, some of A's five neighbors have tanks that are full at every reading.
test "however many of its neighbors overflow, the rest find a tear no later than by themselves" (
  schedule: Schedule,
  tear_day: TearDay,
  percent: TornPercent,
  small_tanks: [SmallTank; 4],
  exact: AnyNet,
  also_exact: AnyNet,
) {
  site = Hillside { pipes: List.filled_by(6, _ => none), schedule, days: 200, is_steady: true }
  var spilling = site.history((net, day) => if net == 0 and day > tear_day { percent } else { 100 })
  var without = copy spilling
  full = [1, 2, 3, 4, 5].filter(net => net != max(exact, 1) and net != also_exact)
  for at, net in full {
    hillside.use_small_tank(edit spilling, net, small_tanks[at], 100, 200)
    without.nets[net].tank = tank.Tank()
  }

  expect of(without)[0].faults is [alone]
    and of(spilling)[0].faults is [fault]
    and fault.opened <= alone.opened
    and fault.ending is none
}

test "larger tanks don't turn the time of the overflowing ones into a dry start" {
  var known = Hillside { pipes: List.filled_by(7, _ => none), is_steady: true }.history(
    (net, day) => if net == 0 and day > 60 { 40 } else { 100 }
  )

  for net in 3..7 { hillside.use_small_tank(edit known, net, 50, 0, 120) }
  expect faulty_nets(known) == "A"
}

test "a season of overflows doesn't make the next dry spell pass for fog" {
  var known = Hillside { days: 300, is_steady: true }.history((net, day) => {
    if day <= 210 { 100 } else if net == 0 { 10 } else { 20 }
  })

  hillside.use_small_tank(edit known, 0, 90, 20, 210)
  expect faulty_nets(known) == ""
}

test "a broken pipe isn't taken for a dry spell, even if it has most of the nets" {
  site = Hillside { pipes: ["main", "main", "main", "main", none], schedule: each(Schedule.all) }
  known = site.history((net, day) => if net < 4 and day > 100 { 0 } else { 100 })
  expect faulty_nets(known) == "ABCD"
}

test "nets that all share one pipe are compared with each other" {
  site = Hillside { pipes: ["main", "main", "main"] }
  expect faulty_nets(site.history((net, day) => if net == 1 and day > 60 { 50 } else { 100 }))
    == "B"
}

test "a net that's alone is never judged" {
  known = Hillside { pipes: [none] }.history((_, day) => if day > 60 { 10 } else { 100 })
  expect of(known)[0].checks.all(checked => checked.verdict is :learning)
}

test "a fault doesn't lower what's expected, however slowly it comes or long it lasts" {
  site = Hillside { days: 400 }
  days_per_percent = each(1, 5)
  sound = site.history((_, _) => 100)
  worn = site.history((net, day) => {
    if net == 0 and day > 30 { max(100 - (day - 30) / days_per_percent, 40) } else { 100 }
  })

  expect faulty_nets(worn) == "A"
  expect of(worn)[0].is_faulty()
  expect of(worn)[0].checks.map(checked => checked.expected)
    == of(sound)[0].checks.map(checked => checked.expected)
}

// A wears to 75% and then to 55%. In between, three nets are put up beside it.
test "new neighbors don't lower what's expected of a worn net" {
  site = Hillside { pipes: List.filled_by(6, _ => none), days: 300, is_steady: true }
  var known = site.history((net, day) => {
    if net != 0 or day < 60 { 100 } else if day < 150 { 75 } else { 55 }
  })

  for net in 3..6 { hillside.put_up(edit known, net, 90) }
  expect faulty_nets(known) == "A"
}

type LowPercent = Int where 60 <= it < 85

test "whenever neighbors are put up, a net that's below its usual yield is still due all of it" (
  seed: u8,
  percent: LowPercent,
  put_up_after: [u8; 4],
) {
  site = Hillside { pipes: List.filled_by(6, _ => none), seed, days: 300 }
  var known = site.history((net, day) => if net == 0 and day > 60 { percent } else { 100 })
  for at, days in put_up_after { hillside.put_up(edit known, at + 1, 60 + days) }

  sound = site.history((_, _) => 100).nets[0].tank.readings
  for at, checked in of(known)[0].checks {
    if checked.span.end > 60 {
      expect ((checked.expected else 0) - sound[at + 1].found).abs() < 1
    }
  }
}

// B is torn for most of a year, and then mended.
test "a neighbor's fault doesn't raise what's expected, between its readings either" {
  site = Hillside {
    pipes: [none, none],
    schedule: each(Schedule.all),
    seed: each(1, 2, 3),
    days: 500,
  }

  known = site.history((net, day) => if net == 1 and 100 < day <= 400 { 45 } else { 100 })
  expect faulty_nets(known) == "B"
}

// The most by which what's expected of the net at a reading is above what it caught.
fn overrating(followed: Track) -> Liters {
  followed.checks.map(checked => (checked.expected else 0) - checked.caught).max() else 0
}

// From day 90, the nets on the south pipe run low for some of six months. The north ones are sound.
// A spell takes whole periods, since one that's 85% or more in all counts as usual.
test "no spell under 85% raises what's expected of a sound net, even of one that starts out in it" (
  schedule: Schedule,
  seed: u8,
  months: [LowPercent?; 6],
  last_net: UnderUsual?,
  start: (Start, DryDays)?,
) {
  pipes: List<Name?> = ["north", "north", "north", "south", "south", "south"]
  site = Hillside { pipes, schedule, seed, days: 360, is_steady: schedule is not :together }
  var known = site.history((_, _) => 100)
  for month, low in months {
    percent = low else continue
    for at, share in [percent, percent, last_net else 100] {
      hillside.scale_readings(edit known, 3 + at, share, 90 + 30 * month, 119 + 30 * month)
    }
  }

  if start is some((kind, days)) { hillside.change(edit known, 0, kind, 90 + days) }
  for followed in of(known)[..3] {
    expect overrating(followed) < 1
    expect followed.checks.last_items(5).any(checked => checked.verdict is :usual)
  }
}

// B is at 75% while C, the only net that judges it, overflows. Later A is judged by B alone.
test "a low spell that no neighbor could show doesn't raise what's expected of a sound net" {
  site = Hillside { pipes: ["main", "main", none], days: 240, is_steady: true }
  var known = site.history((net, day) => if net == 1 and 30 < day <= 180 { 75 } else { 100 })
  hillside.use_small_tank(edit known, 2, 150, 31, 180)
  hillside.leave_unread(edit known, 2, 181, 999)
  expect overrating(of(known)[0]) < 1
}

test "a spell at 80% in which the odd reading looks usual doesn't raise what's expected" {
  site = Hillside { pipes: [none, none], days: 400, is_steady: true }
  known = site.history((net, day) => {
    if net == 0 or not (15 < day <= 360) { 100 } else if (day - 1) % 12 < 9 { 78 } else { 86 }
  })

  expect overrating(of(known)[0]) < 1
}

// B is torn from day 7 to day 80, and nobody reads it until day 66.
test "a tear that begins while a neighbor goes unread gives the sound net no fault" {
  site = Hillside { pipes: [none, none], schedule_from: 150, is_steady: true }
  var known = site.history((net, day) => if net == 1 and 6 < day <= 80 { 40 } else { 100 })
  hillside.leave_unread(edit known, 1, 7, 66)
  expect faulty_nets(known) == "B"
}

// The net's first reading after this day is written down as this many times what it was.
fn with_one_wrong_reading(site: Hillside, net: NetId, day: Int, times: Int) -> History {
  var known = site.history((_, _) => 100)
  real = known.nets[net].tank.readings.first_where(reading => reading.day() > day)
    else panic("there are readings until the end")
  hillside.scale_readings(edit known, net, 100 * times, real.day(), real.day())
  known
}

// A's tank is found empty once, as if someone had drawn its water.
test "one bad reading doesn't open a fault" {
  site = Hillside { schedule: each(Schedule.all), seed: u8(each(0..256)) }
  expect faulty_nets(with_one_wrong_reading(site, 0, 110, times: 0)) == ""
}

test "one reading that's too high, while the net is being learned, opens no fault" {
  site = Hillside { schedule: :in_turns, days: 250, is_steady: true }
  expect faulty_nets(with_one_wrong_reading(site, 0, 15, 4)) == ""
}

test "an extra zero in a thin week, which hardly stands out, opens no fault" {
  site = Hillside { schedule: :in_turns, seed: 31, days: 200 }
  expect faulty_nets(with_one_wrong_reading(site, 0, 35, 10)) == ""
}

type EarlyWeek = Int where 1 <= it <= 8

test "an extra zero in the first weeks gives its net no fault, and no net a lasting one" (
  seed: u8,
  net: AnyNet,
  week: EarlyWeek,
) {
  for schedule in Schedule.all {
    tracks = of(with_one_wrong_reading(Hillside { schedule, seed, days: 200 }, net, 7 * week, 10))
    expect tracks[net].faults.is_empty() and not tracks.any(followed => followed.is_faulty())
  }
}

// A has only just been learned, and looks short by chance before and after. See README.md.
test "with bad luck in the reading days, an extra zero can give a neighbor a fault that passes" {
  site = Hillside { schedule: :irregular, seed: 55, days: 200 }
  expect of(with_one_wrong_reading(site, 5, 56, 10))[0].faults.map(fault => fault.ending)
    is [some(:recovered(_, _))]
}

test "an extra zero on a learned site opens no fault, even with too few neighbors to outvote it" {
  site = Hillside {
    pipes: [none, none, none],
    schedule: :in_turns,
    seed: u8(each(0..40)),
    days: 200,
  }

  expect faulty_nets(with_one_wrong_reading(site, 0, 120, 10)) == ""
}

test "a net that's rebuilt smaller or larger is relearned, and then watched again" {
  site = Hillside { pipes: [none, none], schedule: each(Schedule.all), days: 330 }
  size = each(50, 300)
  var known = site.history((net, day) => {
    if net != 0 or day <= 100 { 100 } else if day <= 260 { size } else { size / 3 }
  })

  hillside.relearn(edit known, 0, 100)
  expect faulty_nets(known) == "A"
  expect of(known)[0].faults[0].opened > 260
}

// Outvoting takes three neighbors.
test "one neighbor that suddenly catches more is outvoted" {
  site = Hillside { pipes: [none, none, none, none], schedule: each(Schedule.all), days: 160 }
  expect faulty_nets(site.history((net, day) => if net == 1 and day > 110 { 300 } else { 100 }))
    == ""
}

test "two sound nets learn from each other, whichever days they're read on" (
  schedule: Schedule,
  seed: u8,
) {
  known = Hillside { pipes: [none, none], schedule, seed }.history((_, _) => 100)
  for followed in of(known) {
    expect followed.checks.any(checked => checked.verdict.is_measured)
  }
}

test "fog that only reaches the far end of the hillside isn't held against a net" {
  site = Hillside { pipes: List.filled_by(14, _ => none) }
  known = site.history((net, day) => if net < 4 and day > 100 { 50 } else { 100 })
  expect of(known)[0].faults.is_empty()
}

test "neighbors that are never read don't keep a net from being learned" {
  site = Hillside { pipes: List.filled_by(12, _ => none) }
  var known = site.history((net, day) => if net == 0 and day > 100 { 50 } else { 100 })
  for edit net in known.nets[1..11] { net.tank = tank.Tank() }
  expect faulty_nets(known) == "A"
}

test "eight neighbors that always overflow don't keep a net from being learned" {
  site = Hillside { pipes: List.filled_by(11, _ => none), is_steady: true }
  var known = site.history((net, day) => if net == 0 and day > 100 { 50 } else { 100 })
  for net in 1..=8 { hillside.use_small_tank(edit known, net, 10, 0, 150) }
  expect faulty_nets(known) == "A"
}

type Useless = overflowing | empty

test "one good neighbor is enough, behind any useless ones" (seed: u8, nearer: [Useless; 10]) {
  var known = Hillside { pipes: List.filled_by(12, _ => none), seed }.history((net, day) => {
    if nearer.get(net - 1) is some(:empty) { 0 } else if net == 0 and day > 100 { 50 } else { 100 }
  })

  for at, kind in nearer {
    if kind is :overflowing { hillside.use_small_tank(edit known, at + 1, 1, 0, 150) }
  }

  expect faulty_nets(known) == "A"
}

test "a reading on the day of a relearn is judged by what was learned before" {
  var known = Hillside {}.history((_, _) => 100)
  hillside.relearn(edit known, 0, 90)
  expect of(known)[0].checks[29..31]
      .map(checked => (checked.span.end, checked.verdict is :learning))
    == [(90, false), (93, true)]
}

// These readings could as well be three days of fog, and then a dry season. See README.md.
test "after a tenfold first period, nets are only watched once they're relearned" {
  var known = Hillside {}.history((net, day) => {
    if day <= 3 { 1000 } else if net == 0 and day > 100 { 30 } else { 100 }
  })

  expect of(known)[0].checks.all(checked => checked.verdict is :learning)
  for net in 0..known.nets.size { hillside.relearn(edit known, net, 3) }
  expect faulty_nets(known) == "A"
}

type Pipe = north | south | separate
type SeasonDay = Int where 0 <= it <= 120

data Newcomer { x: u8, pipe: Pipe, days_late: Percent, percent: u8 }

// Four nets, which stand 100 m apart, are joined by twelve more from day `last_alone` on.
test "however many nets go up, and wherever, they change no verdict on the time before them" (
  schedule: Schedule,
  seed: u8,
  monthly_loss: [[Percent; 5]; 4],
  dry_days: Percent,
  relearned: (SeasonDay, SeasonDay)?,
  days_together: SeasonDay,
  newcomers: [Newcomer; 12],
) {
  last_alone = 140 - days_together
  pipes = [Pipe.north, :north, :separate, :separate] + newcomers.map(new => new.pipe)
  site = Hillside {
    pipes: pipes.map(pipe => if pipe is :separate { none } else { Name.of(pipe.name) }),
    schedule,
    seed,
    days: 149,
    noise: 10,
  }

  var grown = site.history((net, day) => {
    if net >= 4 { return newcomers[net - 4].percent }
    (100 - monthly_loss[net][day / 30]) / if day < dry_days { 10 } else { 1 }
  })

  for id, edit net in grown.nets[..4] { net.setup.x = Meters(100 * id) }
  if relearned is some((first, second)) {
    hillside.relearn(edit grown, 0, first)
    hillside.relearn(edit grown, 2, second)
  }

  for at, new in newcomers {
    grown.nets[4 + at].setup.x = Meters(Int(new.x))
    hillside.put_up(edit grown, 4 + at, last_alone + new.days_late / 10)
  }

  later = of(grown)
  for id, followed in of(History { nets: copy grown.nets[..4] }) {
    expect findings_until(later[id], last_alone) == findings_until(followed, last_alone)
  }
}

// The verdicts and faults up to this day. Whether a period is thin is no verdict, and in a dry
// start it goes by the fog that comes later.
fn findings_until(followed: Track, day: Day) -> (List<Check>, List<(Day, Day)>) {
  checks = followed.checks.filter(checked => checked.span.end <= day)
  faults = followed.faults.filter(fault => fault.opened <= day)
  (
    checks.map(checked => Check { ..checked, is_thin: false }),
    faults.map(fault => (fault.since, fault.opened)),
  )
}

type Exit = Change where it is :relearned | :taken_down

// How many times its earlier catch a net has in the later fog. Over four would be a dry start.
table Rise   | percent: Int {
  just_under | 390
  just_over  | 410
  no_change  | 100
  sixfold    | 600
}

// A tears on day 75. The fog thickens on day 100, and nets leave from six weeks later on.
test "nets that were read in the later fog change no earlier verdict by leaving" (
  schedule: Schedule,
  seed: u8,
  rises: [Rise; 6],
  exits: [(Exit, Percent)?; 6],
) {
  site = Hillside { schedule, seed, days: 270, is_steady: true }
  all_stay = site.history((net, day) => {
    fog = if day > 100 { rises[net].percent } else { 100 }
    if net == 0 and day > 75 { fog * 2 / 5 } else { fog }
  })

  var known = copy all_stay
  for net, exit in exits {
    if exit is some((kind, days)) { hillside.change(edit known, net, kind, 142 + days) }
  }

  tracks = of(known)
  for net, followed in of(all_stay) {
    expect findings_until(tracks[net], 100) == findings_until(followed, 100)
  }
}

// A stays, and the others may leave in the dry start, as the fog comes in or after that.
test "whenever nets leave, a dry start gives none a fault" (
  schedule: Schedule,
  seed: u8,
  monthly_trickle: [[Trickle; 6]; 3],
  exits: [(Exit, Percent)?; 5],
) {
  var known = Hillside { schedule, seed, days: 200 }.history((net, day) => {
    if day < 90 { monthly_trickle[day / 30][net] } else { real_fog }
  })

  for at, exit in exits {
    if exit is some((kind, days)) { hillside.change(edit known, at + 1, kind, 70 + days / 2) }
  }

  expect faulty_nets(known) == ""
}
