import time { Date }
import ./history { Setup }
import ./tank { Reading, Tank }
import ./units { Volume }

// A net that's first read on day 0, and finds these amounts at the readings that follow.
fn net_of(catches: [Volume], days_each: Int = 4) -> Net {
  var tank = Tank()
  for at in 0..=catches.size {
    date = Date.from_day_number(at * days_each)
    found: Volume = if at == 0 { 0 } else { catches[at - 1] }
    _ = tank.record(Reading { date, found, left: 0, overflowed: false, capacity: 5000 })
  }

  Net { setup: Setup { name: "A", x: 0, y: 0, capacity: 5000 }, tank }
}

// When the first net's dry start ends.
fn dry_until(nets: [Net]) -> Day? { Weather(nets).dry_start(0, 0)?.until }

test "a dry start lasts until a reading reaches a quarter of later fog" {
  expect dry_until([net_of([8, 99, 400, 400, 400])]) == 8
  expect dry_until([net_of([8, 100, 8, 400, 400, 400])]) == 4
  expect dry_until([net_of([100, 8, 400, 400, 400])]) is none
  expect dry_until([net_of([0, 5, 30, 30, 30, 60, 120, 240, 400, 400, 400])]) == 24
  expect dry_until([net_of([])]) is none
}

test "lasting fog takes three readings and twelve days, within four weeks" {
  expect dry_until([net_of([8, 400, 400], days_each: 30)]) is none
  expect dry_until([net_of([8, 400, 400, 400], days_each: 30)]) == 30
  expect dry_until([net_of([8, 400, 400, 400], days_each: 3)]) is none
  expect dry_until([net_of([8, 400, 8, 8, 400, 8, 8, 400])]) == 4
  expect dry_until([net_of([8, 400, 8, 8, 400, 8, 8, 8, 400])]) is none
  expect dry_until([net_of([8, 400, 0, 0, 400, 0, 0, 0, 400])]) == 4
}

test "most nets have to show the dry start" {
  risen = net_of([8, 8, 400, 400, 400])
  steady = net_of([8, 8, 8, 8, 8])
  expect dry_until([risen, steady]) is none
  expect dry_until([steady, risen, risen]) == 8
  expect dry_until([risen, gone(steady)]) is none
}

test "a net that's rebuilt larger and relearned shows no dry start" {
  rebuilt = Net { ..net_of([8, 8, 400, 400, 400]), relearn_dates: [Date.from_day_number(8)] }
  expect dry_until([rebuilt]) is none
}

type OrdinaryCatch = Volume where 100 <= it <= 390
type Gap = Int where 1 <= it <= 40

test "two wet readings don't turn ordinary fog into a dry start" (
  ordinary: [OrdinaryCatch; 20],
  freaks: [(u8, Volume); 2],
  days_each: Gap,
) {
  var catches = ordinary.map(liters => Volume(liters))
  for (at, liters) in freaks { catches[Int(at) % catches.size] = max(liters, 100) }
  expect dry_until([net_of(catches, days_each)]) is none
}

test "a reading on the day of a relearn belongs to the net's earlier life" {
  net = Net { ..net_of([8, 400, 400, 400]), relearn_dates: [Date.from_day_number(16)] }
  expect dry_until([net]) == 4
}

test "a net that's relearned before the fog comes has no say against a dry start" {
  relearned = Net { ..net_of([8, 8, 400, 400, 400]), relearn_dates: [Date.from_day_number(8)] }
  expect dry_until([net_of([8, 8, 400, 400, 400]), relearned]) == 8
}

// The net is retired, or else relearned, at its last reading.
fn gone(net: Net) -> Net {
  if each(false, true) {
    return Net { ..net, setup: Setup { ..net.setup, is_retired: true } }
  }

  Net { ..net, relearn_dates: [net.tank.readings[net.tank.readings.size - 1].date] }
}

test "a net that's gone keeps its say if it was read in the later fog, even once" {
  risen = net_of([8, 8, 33, 33, 33, 33, 33, 40, 40, 40])
  expect dry_until([risen, gone(net_of([8, 8, 32]))]) is none
  expect dry_until([risen, gone(net_of([8, 8, 33, 32]))]) is none
  expect dry_until([risen, gone(net_of([8, 8]))]) == 8
}

test "a net that's gone has no say if it left before its own rise could last" {
  expect dry_until([net_of([8, 8, 400, 400, 400]), gone(net_of([8, 8, 400, 400]))]) == 8
  expect dry_until([net_of([8, 400, 8, 8, 400, 8, 400]), gone(net_of([8, 400, 8, 8, 400]))]) == 4
  sparse = net_of([24, 1200, 1200], days_each: 12)
  expect dry_until([net_of(List.filled(3, Volume(8)) + List.filled(6, Volume(400))), gone(sparse)])
    == 12
}

test "a net that's gone has no say if it only saw a freak, or a trickle beside later fog" {
  steady = gone(net_of(List.filled(8, Volume(8))))
  expect dry_until([net_of([8, 400, 8, 8, 8, 8, 8, 8, 8, 400, 400, 400]), steady]) == 4
  expect dry_until([net_of([8, 8, 40, 40, 40, 40, 40, 40, 161, 161, 161]), steady]) == 32
  expect dry_until([net_of([8, 8, 40, 40, 40, 40, 40, 40, 160, 160, 160]), steady]) is none
}

test "a net that's gone has no say if it only saw what another that left early took for fog" {
  risen = net_of(List.filled(15, Volume(8)) + [400, 400, 400])
  steady = gone(net_of([8, 8, 8, 8]))
  expect dry_until([risen, gone(net_of([0, 8, 8, 8])), steady, steady]) == 60
}

test "in steady fog, no tanks that overflow make a dry start" (kept: [Volume?; 8]) {
  var net = net_of(List.filled(12, Volume(400)))
  for at, liters in kept {
    found = min(liters else continue, 400)
    date = Date.from_day_number(4 * at + 4)
    _ = net.tank.forget(date)
    _ = net.tank.record(Reading { date, found, left: 0, overflowed: true, capacity: 5000 })
  }

  expect dry_until([net]) is none
}

test "a dry start goes on through days that no net can tell about" {
  var net = net_of([8, 8, 8, 400, 400, 400])
  spilled = Reading { ..net.tank.readings[each(1, 2)], overflowed: true }
  _ = net.tank.forget(spilled.date)
  _ = net.tank.record(spilled)
  expect dry_until([net]) == 12
}
