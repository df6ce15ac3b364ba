// Divides the recorded water among the months in which it was collected.
import time { Date, YearMonth }
import ./history { History, Name, Net }
import ./tank { Tank }
import ./units { Liters, Volume }

type Days = Int where it >= 1

// What some of a period's days come to, in whole liters.
fn share(water: Volume, days: Days, all_days: Days, rounding: Round) -> Liters {
  Liters(water.units.mul_div(days, 100 * all_days, rounding) else panic("a share is small"))
}

// Splits a period's water in proportion to its days in each month, rounding half up to whole
// liters. Where that would make up water or lose some, the latest months that have room put it
// right.
fn split(water: Volume, days: [Days]) -> List<Liters> {
  require days.size > 0

  all_days = days.sum()
  var parts = days.map(own => share(water, own, all_days, :half_up))
  var missing = water - parts.sum()
  for at, own in reverse days {
    least = share(water, own, all_days, :floor)
    most = share(water, own, all_days, :ceiling)
    part = (parts[at] + missing).clamp(least, most)
    missing -= part - parts[at]
    parts[at] = part
  }

  parts
}

// The days of a period that fall in one month.
data Stretch { month: YearMonth, days: Days }

// A reading's period starts on the day after the one before it. A first reading has its own day.
fn stretches_of(tank: Tank, at: Size) -> List<Stretch> {
  end = tank.readings[at].day()
  var day = if at == 0 { end } else { tank.readings[at - 1].day() + 1 }, found = List<Stretch>()
  while day <= end {
    month = Date.from_day_number(day).year_month()
    next = min(month.last_day().day_number(), end) + 1
    found.push(Stretch { month, days: next - day })
    day = next
  }

  found
}

// What one net collected in one month.
pub data Row { month: YearMonth, net: Name, liters: Liters, is_minimum: Bool }

// Adds a part to a net's rows, none of which is for a later month.
fn add_part(edit rows: List<Row>, take piece: Row) {
  if edit rows.last() is some(last) and last.month == piece.month {
    last.liters += piece.liters
    last.is_minimum = last.is_minimum or piece.is_minimum
  } else {
    rows.push(piece)
  }
}

fn rows_for(net: Net) -> List<Row> {
  var rows = List<Row>()
  for at, reading in net.tank.readings {
    left = net.tank.left_before(at)
    is_minimum = reading.is_minimum(left)
    stretches = stretches_of(net.tank, at)
    parts = split(reading.gain(left), stretches.map(stretch => stretch.days))
    for nth, liters in parts {
      add_part(edit rows, Row {
        month: stretches[nth].month,
        net: net.setup.name,
        liters,
        is_minimum,
      })
    }
  }

  rows
}

// The earliest month comes first, and its nets are in the history's order.
pub fn of(known: History) -> List<Row> {
  known.nets.flat_map(net => rows_for(net)).sorted_by(row => row.month)
}
