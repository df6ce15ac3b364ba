// Divides the recorded water among the months in which it was collected.
import ./units { Liters, Volume }

type Days = Int where it >= 1

// What some of a period's days come to, in whole liters.
fn share(water: Volume, days: Days, all_days: Days, rounding: Round) -> Liters {
  Liters(water.units.mul_div(days, 100 * all_days, rounding) else panic("a share is small"))
}

// Splits a period's water in proportion to its days in each month, rounding half up to whole
// liters. Where that would make up water or lose some, the latest months that have room put it
// right.
fn split(water: Volume, days: [Days]) -> List<Liters> {
  require days.size > 0

  all_days = days.sum()
  var parts = days.map(own => share(water, own, all_days, :half_up))
  var missing = water - parts.sum()
  for at, own in reverse days {
    least = share(water, own, all_days, :floor)
    most = share(water, own, all_days, :ceiling)
    part = (parts[at] + missing).clamp(least, most)
    missing -= part - parts[at]
    parts[at] = part
  }

  parts
}
