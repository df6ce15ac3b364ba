// A simulated hillside for other tests, where the truth about each net is known.
import random
import time { Date }
import ./history { Entry, History, Meters, Name, NetId, NetSheet, Setup }
import ./tank { Reading }
import ./units { Liters, Volume }

// One of the six nets that a hillside has by default.
pub type AnyNet = Int where 0 <= it < 6

// Percentages of a net's usual yield.
pub type ShortPercent = Int where 0 <= it < 70
pub type UnderUsual = Int where 0 <= it < 85

pub type Schedule =
  | together   // All nets are read every third day.
  | in_turns   // Each net is read weekly, on a day of its own.
  | irregular  // Each net is read after 2 to 6 days, by chance.
  | lopsided   // The first net is read daily, and the others weekly.

pub data Hillside {
  pipes: List<Name?> = ["north", "north", "north", "south", "south", none],
  days: Int = 150,
  schedule: Schedule = :together,
  schedule_from: Int = 0,  // Until this day, all nets are read daily.
  capacity: Volume = 100_000,
  noise: Int = 0,  // How many percent a net's daily catch may stray by.
  seed: u8 = 0,
  is_steady: Bool = false,  // Whether every day has the same fog.
}

// The nets are named A, B and so on. `percent` says how much of its due a net catches on a day.
pub fn Hillside.history(self, percent: fn(Int, Int) -> Int) -> History {
  var known = History(), rng = random.new(@seed)
  fog = List.filled_by(@days + 1, _ => {
    if @is_steady { 10 } else if rng.below(4) == 0 { 0 } else { 1 + rng.below(20) }
  })

  for net, pipe in @pipes {
    name = "ABCDEFGHIJKLMNOP"[net..net + 1]
    setup = Setup { name, x: Meters.units(net * 2000), y: 0, capacity: @capacity, pipe }
    known.set_up(NetSheet { setups: [setup] })

    var level: Liters = 0
    var next_visit = @schedule_from + if @schedule is :in_turns { net } else { 0 }
    for day, thickness in fog {
      luck = 100 - @noise + rng.below(2 * @noise + 1)
      level += Liters.units((8 + net) * thickness * percent(net, day) * luck / 100)
      if @schedule_from <= day < next_visit { continue }

      date = Date.from_day_number(day)
      found = min(level, @capacity)
      reading = Reading { date, found, left: 0, overflowed: false, capacity: @capacity }
      _ = known.add([Entry { net, reading }])
      level = 0
      if day < next_visit { continue }
      next_visit += match @schedule {
        :together => 3
        :in_turns => 7
        :irregular => 2 + rng.below(5)
        :lopsided => if net == 0 { 1 } else { 7 }
      }
    }
  }

  known
}

// Nobody visits the net from day `from` until day `to`, so its next reading has all of that water.
pub fn leave_unread(edit known: History, net: NetId, from: Int, to: Int) {
  var level: Liters = 0
  for reading in known.nets[net].tank.readings.filter(made => made.day() >= from) {
    level += reading.found
    _ = known.nets[net].tank.forget(reading.date)
    if reading.day() < to { continue }
    _ = known.nets[net].tank.record(Reading { ..reading, found: min(level, reading.capacity) })
    return
  }
}

// The net has this tank at its readings from day `from` to day `to`.
pub fn use_small_tank(edit known: History, net: NetId, capacity: Volume, from: Int, to: Int) {
  for reading in known.nets[net].tank.readings.filter(made => from <= made.day() <= to) {
    found = min(reading.found, capacity)
    _ = known.nets[net].tank.forget(reading.date)
    _ = known.nets[net].tank.record(Reading { ..reading, found, capacity })
  }
}

// The net's readings from day `from` to day `to` show this percentage of what they did.
pub fn scale_readings(edit known: History, net: NetId, percent: Int, from: Int, to: Int) {
  for reading in known.nets[net].tank.readings.filter(made => from <= made.day() <= to) {
    found = (reading.found * percent).div(100, :floor)
    _ = known.nets[net].tank.forget(reading.date)
    _ = known.nets[net].tank.record(Reading { ..reading, found })
  }
}

// The net has no readings before this day.
pub fn put_up(edit known: History, net: NetId, day: Int) {
  for earlier in 0..day {
    _ = known.nets[net].tank.forget(Date.from_day_number(earlier))
  }
}

pub fn relearn(edit known: History, net: NetId, day: Int) {
  _ = known.nets[net].relearn_dates.push_unique(Date.from_day_number(day))
}

// What can happen to a net on some day. A test draws just the kinds that it's about.
pub type Change =
  | put_up
  | relearned
  | retired     // It's still read, and the day makes no difference.
  | taken_down  // It's retired, and isn't read after that day.

pub fn change(edit known: History, net: NetId, kind: Change, day: Int) {
  match kind {
    :put_up => put_up(edit known, net, day)
    :relearned => relearn(edit known, net, day)
    :retired => known.nets[net].setup.is_retired = true
    :taken_down => {
      known.nets[net].setup.is_retired = true
      leave_unread(edit known, net, day + 1, Int.max_value())
    }
  }
}
