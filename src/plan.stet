// Plans when to empty each tank, so that it doesn't overflow in wet weather.
part proofs/plan

import time { Date }
import ./history { Capacity, History, Name, Net, Refused }
import ./streak { Check }
import ./track { Fault, Track }
import ./units { Day, Liters, Volume }

const look_back_days = 365
const max_days = 14
const max_days_ahead = 28

// How long a tank can be left alone.
pub type Days = Int where 1 <= it <= max_days

// Whole liters a day.
pub type Rate = Int where it >= 0

// A check's `is_minimum` doesn't tell an overflow from a fallen level.
data TankPeriod { check: Check, overflowed: Bool }

// The periods of the net's last year of readings, leaving out any from before it was relearned.
fn recent_periods(net: Net, followed: Track) -> List<TankPeriod> {
  latest = followed.checks.last() else return []
  var periods = List<TankPeriod>()
  for at, check in followed.checks {
    if latest.span.end - check.span.end > look_back_days { continue }
    if net.relearn_dates.any(date => check.span.start < date.day_number()) { continue }
    periods.push(TankPeriod { check, overflowed: net.tank.readings[at + 1].is_full() })
  }

  periods
}

// Whether it says anything about the net's catch. A tank that was left full has no room to show
// any.
fn TankPeriod.is_telling(self) -> Bool {
  not @overflowed or @check.caught > 0 or @check.expected is not none
}

// An overflow counts for half as much again. A torn net counts for what it will catch once mended.
fn TankPeriod.rate(self) -> Rate {
  spec covered = 100 * result * @check.span.days()
  claim covered >= @check.caught.units
  claim if @overflowed { 2 * covered >= 3 * @check.caught.units }
  claim if @check.expected is some(expected) { covered >= expected.units }

  // Both amounts are doubled, so that nothing is rounded until the end.
  own = @check.caught * if @overflowed { 3 } else { 2 }
  doubled = max(own, (@check.expected else 0) * 2)
  doubled.div(2 * @check.span.days(), :ceiling).to_int(:ceiling)
}

// The third highest rate passes over a freak or two, and the latest catches fog that's rising.
fn wet_day_catch(rates: [Rate]) -> Rate {
  require rates.size > 0

  claim rates.has(result) and result >= rates[rates.size - 1]
  claim rates.count(rate => rate > result) <= if rates.size < 3 { 0 } else { 2 }

  rising = rates.sorted()
  rank = if rates.size < 3 { 1 } else { 3 }
  max(rising[rates.size - rank], rates[rates.size - 1])
}

// The most days for which a tank stays below its capacity, since a full one counts as overflowing.
fn days_of_room(capacity: Capacity, level: Volume, wet_day: Rate) -> Days {
  claim result == 1 or level.units + result * 100 * wet_day < capacity.units
  claim result == 14 or level.units + (result + 1) * 100 * wet_day >= capacity.units

  room = capacity - level
  if room <= 0 { return 1 }
  if wet_day == 0 { return max_days }
  ((room.units - 1) / (100 * wet_day)).clamp(1, max_days)
}

// What an overflow fell short of its expected catch, unless a tear could explain that.
fn TankPeriod.spilled(self, faults: [Fault]) -> Liters {
  if not @overflowed or faults.any(fault => fault.overlaps(@check.span)) { return 0 }
  if @check.expected is some(expected) { max(expected - @check.caught, 0) } else { 0 }
}

// The plan for one net's tank.
pub data Row {
  name: Name,
  capacity: Capacity,
  wet_day: Rate,
  lasts: Days,
  empty_by: Day,
  overflows: Size,
  spilled: Liters,
}

// Returns none if the net has no period to go by.
pub fn row_for(net: Net, followed: Track) -> Row? {
  // The tank doesn't overflow by the day that it's due, nor by the next after it's been emptied.
  claim if result is some(row) {
    tank = net.setup.capacity.units
    net.tank.readings.last() is some(last)
      and holds_out(tank, last.left.units, 100 * row.wet_day, row.empty_by - last.day())
      and holds_out(tank, 0, 100 * row.wet_day, row.lasts)
  }

  latest = try net.tank.readings.last()
  periods = recent_periods(net, followed)
  rates = periods.filter(period => period.is_telling()).map(period => period.rate())
  if rates.is_empty() { return none }

  capacity = net.setup.capacity
  wet_day = wet_day_catch(rates)
  Row {
    name: net.setup.name,
    capacity,
    wet_day,
    lasts: days_of_room(capacity, 0, wet_day),
    empty_by: latest.day() + days_of_room(capacity, latest.left, wet_day),
    overflows: periods.count(period => period.overflowed),
    spilled: periods.sum(period => period.spilled(followed.faults)),
  }
}

// Each net that's in use has a row, with the earliest due first, or else is unplanned.
pub data Plan { rows: List<Row>, unplanned: List<Name> }

pub fn of(known: History, tracks: [Track]) -> Plan {
  var rows = List<Row>(), unplanned = List<Name>()
  for id, net in known.nets {
    if net.setup.is_retired { continue }
    match row_for(net, tracks[id]) {
      some(row) => rows.push(row)
      none => unplanned.push(net.setup.name)
    }
  }

  Plan { rows: rows.sorted_by(row => row.empty_by), unplanned }
}

// Checks the date on which all tanks will next be read together.
pub fn check_next_reading(date: Date, latest_day: Day) {
  if not (1 <= date.day_number() - latest_day <= max_days_ahead) {
    latest = Date.from_day_number(latest_day)
    fail Refused {
      reason: "{date} isn't 1 to {max_days_ahead} days after the latest reading, on {latest}",
    }
  }
}

pub data Visit { day: Day, tanks: List<Row> }

// The extra visits between the hillside's latest reading and its next. Each empties every tank that
// wouldn't last until then, so that tanks are read on the same days.
pub fn visits(rows: [Row], latest_day: Day, next_reading: Day) -> List<Visit> {
  claim every visit in result { latest_day < visit.day < next_reading }
  claim every at in 1..result.size { result[at - 1].day < result[at].day }

  // No tank is left past its due day, unless it was due before anyone could come.
  claim every row in rows {
    row.is_never_late(result, latest_day + 1)
      and next_reading <= max(row.due_after(result), latest_day + 1)
  }

  var tanks = rows.filter(row => row.empty_by < next_reading)
  earliest = tanks.map(row => row.empty_by).min() else return []
  var day = max(earliest, latest_day + 1), found = List<Visit>()
  while day < next_reading {
    invariant every row in rows {
      due = row.due_after(found)
      row.is_never_late(found, latest_day + 1)
        and if tanks.has(row) { day <= max(due, latest_day + 1) } else { next_reading <= due }
    }

    found.push(Visit { day, tanks })
    tanks = tanks.filter(row => day + row.lasts < next_reading)
    shortest = tanks.map(row => row.lasts).min() else break
    day += shortest
  }

  found
}
