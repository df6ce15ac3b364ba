// Divides the recorded water among the months in which it was collected.
import time { Date, YearMonth }
import ./history { History, Name, Net }
import ./tank { Reading }
import ./units { Liters, Volume }

type Days = Int where it >= 1

// What some of a period's days come to, in whole liters.
fn share(water: Volume, days: Days, all_days: Days, rounding: Round) -> Liters {
  spec exact = water.units * days
  claim result >= 0
  claim if rounding is :half_up { result.units == half_up(water.units, days, all_days) }
  claim if rounding is :floor {
    result.units * all_days <= exact < (result.units + 100) * all_days
  }

  claim if rounding is :ceiling {
    (result.units - 100) * all_days < exact <= result.units * all_days
  }

  Liters(water.units.mul_div(days, 100 * all_days, rounding) else panic("a share is small"))
}

// These two work in hundredths of a liter.
spec fn half_up(water: Int, days: Int, all_days: Int) -> Int {
  if all_days < 1 { 0 } else { (water * days + 50 * all_days) / (100 * all_days) * 100 }
}

spec fn is_near_share(part: Int, water: Int, days: Int, all_days: Int) -> Bool {
  part >= 0 and (part - 100) * all_days < water * days < (part + 100) * all_days
}

// Splits a period's water in proportion to its days in each month, rounding half up to whole
// liters. Where that would make up water or lose some, the latest months that have room put it
// right.
fn split(water: Volume, days: [Days]) -> List<Liters> {
  require days.size > 0

  // No water is made up or lost, and no month is a liter or more from its exact share.
  claim result.size == days.size and result.sum(part => part.units) == water.units
  claim every at, part in result { is_near_share(part.units, water.units, days[at], days.sum()) }

  // The parts are only adjusted if they have to be.
  claim if days.sum(own => half_up(water.units, own, days.sum())) == water.units {
    every at, part in result { part.units == half_up(water.units, days[at], days.sum()) }
  }

  all_days = days.sum()
  var parts = days.map(own => share(water, own, all_days, :half_up))
  var missing = water - parts.sum()
  for at, own in reverse days {
    invariant parts.size == days.size
      and parts.sum(part => part.units) + missing.units == water.units
    invariant every i in 0..at { parts[i].units == half_up(water.units, days[i], all_days) }
    invariant every i in at..days.size {
      is_near_share(parts[i].units, water.units, days[i], all_days)
    }

    // The months that remain have room for what's missing.
    invariant if missing.units > 0 {
      (parts[..at].sum(part => part.units) + missing.units) * all_days
        <= water.units * days[..at].sum()
    }

    invariant if missing.units < 0 {
      (parts[..at].sum(part => part.units) + missing.units) * all_days
        >= water.units * days[..at].sum()
    }

    least = share(water, own, all_days, :floor)
    most = share(water, own, all_days, :ceiling)
    part = (parts[at] + missing).clamp(least, most)
    missing -= part - parts[at]
    parts[at] = part
  }

  parts
}

// The days of a period that fall in one month.
data Stretch { month: YearMonth, days: Days }

// A reading's period starts on the day after the one before it. A first reading has its own day.
fn stretches_of(readings: [Reading], at: Size) -> List<Stretch> {
  end = readings[at].day()
  var day = if at == 0 { end } else { readings[at - 1].day() + 1 }, found = List<Stretch>()
  while day <= end {
    month = Date.from_day_number(day).year_month()
    next = min(month.last_day().day_number(), end) + 1
    found.push(Stretch { month, days: next - day })
    day = next
  }

  found
}

// What one net collected in one month.
pub data Row { month: YearMonth, net: Name, liters: Liters, is_minimum: Bool }

// Adds a part to a net's rows, none of which is for a later month.
fn add_part(edit rows: List<Row>, take piece: Row) {
  claim rows.sum(row => row.liters.units)
    == (old rows).sum(row => row.liters.units) + piece.liters.units

  if edit rows.last() is some(last) and last.month == piece.month {
    last.liters += piece.liters
    last.is_minimum = last.is_minimum or piece.is_minimum
  } else {
    rows.push(piece)
  }
}

fn rows_for(net: Net) -> List<Row> {
  // A net's months add up to the same as its line in `totals`.
  claim result.sum(row => row.liters.units) == tank.accounted_for(net.tank.readings)

  var rows = List<Row>()
  for at, reading in net.tank.readings {
    left = net.tank.left_before(at)
    is_minimum = reading.is_minimum(left)
    stretches = stretches_of(net.tank.readings, at)
    parts = split(reading.gain(left), stretches.map(stretch => stretch.days))
    for nth, liters in parts {
      add_part(edit rows, Row {
        month: stretches[nth].month,
        net: net.setup.name,
        liters,
        is_minimum,
      })
    }
  }

  rows
}

// The earliest month comes first, and its nets are in the history's order.
pub fn of(known: History) -> List<Row> {
  claim result.sum(row => row.liters.units)
    == known.nets.sum(net => tank.accounted_for(net.tank.readings))

  known.nets.flat_map(net => rows_for(net)).sorted_by(row => row.month)
}
