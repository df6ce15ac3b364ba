import time { Date }
import ./hillside { Hillside }
import ./history { Entry, History, NetSheet, Setup }
import ./survey
import ./tank { Reading }
import ./units { Day, Liters }

fn read_tank(edit known: History, day: Day, found: Volume, left: Volume = 0) {
  capacity = known.nets[0].setup.capacity
  reading = Reading { date: Date.from_day_number(day), found, left, overflowed: false, capacity }
  _ = known.add([Entry { net: 0, reading }], replace: true)
}

// A net with no neighbor. It's first read on day 0, and each period has its days and its liters.
fn lone_net(periods: [(Int, Volume)], capacity: Capacity = 1000) -> History {
  var known = History(), day = 0
  known.set_up(NetSheet { setups: [Setup { name: "A", x: 0, y: 0, capacity }] })
  read_tank(edit known, 0, 0)
  for (days, liters) in periods {
    day += days
    read_tank(edit known, day, liters)
  }

  known
}

fn first_row(known: History) -> Row? { row_for(known.nets[0], survey.of(known)[0]) }

expect wet_day_catch([7]) == 7
expect wet_day_catch([9, 2]) == 9
expect wet_day_catch([9, 8, 2]) == 2
expect wet_day_catch([5, 9, 1, 8, 2]) == 5
expect wet_day_catch([5, 9, 1, 8, 7, 8]) == 8
expect wet_day_catch([9, 9, 9, 0]) == 9
expect wet_day_catch([1, 2, 3, 4]) == 4

expect days_of_room(1000, 0, 200) == 4
expect days_of_room(1000.01, 0, 200) == 5
expect days_of_room(1000, 200, 200) == 3
expect days_of_room(1000, 0, each(500, 1000, 5000)) == 1
expect days_of_room(1000, 0, each(0, 1, 71)) == 14
expect days_of_room(1000, each(1000, 2000), each(0, 1)) == 1

test "a period's catch is rounded up to a whole liter a day" {
  (liters, wet_day) = each((Liters(400), 100), (400.01, 101), (0.01, 1), (0, 0))
  expect first_row(lone_net([(4, liters)]))?.wet_day == wet_day
}

test "an overflow counts for half as much again, to the last half of a hundredth" {
  (capacity, wet_day) = each((Liters(600), 900), (66.66, 100), (66.67, 101))
  expect first_row(lone_net([(1, capacity)], capacity))?.wet_day == wet_day
}

test "a period counts until 365 days after its end" {
  (gap, wet_day) = each((365, 500), (366, 0))
  expect first_row(lone_net([(1, 500), (gap, 0)]))?.wet_day == wet_day
}

test "a period counts if it starts on or after the latest relearning" {
  (day, wet_day) = each((0, some(100)), (1, 10), (4, 10), (5, none), (20, none))
  var known = lone_net([(4, 400), (4, 40)])
  known.relearn("A", Date.from_day_number(day))
  known.relearn("A", Date.from_day_number(0))
  expect first_row(known)?.wet_day == wet_day
}

test "a torn net is planned for what it should catch" {
  // A is due 80 liters a day until the fog doubles, and by then it has torn.
  known = Hillside { is_steady: true }.history((net, day) => {
    if day <= 90 { 100 } else if net == 0 { 40 } else { 200 }
  })

  expect first_row(known)?.wet_day == 160
}

test "a tank is due sooner if water was left in it, or it's been swapped for a smaller one" {
  (capacity, lasts, empty_by) = each((Liters(1000), 9, 11), (300, 2, 5), (100, 1, 5))
  var known = lone_net([(4, 400)])
  read_tank(edit known, 4, 400, left: 250)
  known.nets[0].setup.capacity = capacity
  expect first_row(known).map(row => (row.lasts, row.empty_by, row.overflows))
    == (lasts, empty_by, 0)
}

test "a fallen level isn't an overflow" {
  var known = lone_net([(4, 400), (4, 300)])
  read_tank(edit known, 4, 400, left: 400)
  expect first_row(known)?.overflows == 0
}

test "a tank that was left full has no row, until it has another period to go by" {
  var known = lone_net([(4, 1000)])
  read_tank(edit known, 0, 1000, left: 1000)
  expect first_row(known) is none

  read_tank(edit known, 8, 0)
  expect first_row(known).map(row => (row.wet_day, row.overflows)) == (0, 1)
}

test "an overflow with no new water isn't the latest period" {
  var known = lone_net([(4, 40), (4, 80), (4, 120), (4, 1000), (4, 1000)])
  read_tank(edit known, 16, 1000, left: 1000)
  expect first_row(known).map(row => (row.wet_day, row.overflows)) == (375, 2)
}

test "an overflow with no new water isn't one of the three periods that pass over the highest" {
  var known = lone_net([(4, 1000), (4, 1000), (4, 40)])
  read_tank(edit known, 4, 1000, left: 1000)
  expect first_row(known).map(row => (row.wet_day, row.overflows)) == (375, 2)
}

test "a tank that was left nearly full still counts for the little that it shows" {
  var known = lone_net([(4, 1000)])
  read_tank(edit known, 0, 1000, left: 999.99)
  expect first_row(known).map(row => (row.wet_day, row.lasts)) == (1, 14)
}

test "an overflow with no new water counts for its Expected, if it has one" {
  // A is due 80 liters a day until the fog doubles, in its last period.
  var known = Hillside { is_steady: true }.history((_, day) => if day <= 147 { 100 } else { 200 })
  known.nets[0].setup.capacity = 240
  hillside.use_small_tank(edit known, 0, 240, 147, 150)
  read_tank(edit known, 147, 240, left: 240)
  expect first_row(known).map(row => (row.wet_day, row.overflows)) == (160, 2)
}

test "an overflow's spill is left out from the start of a case until it closed" {
  // A's Expected is 239.99 liters, since its ratios are rounded down. It's torn from day 60 to day
  // 90, and its case closes on day 96, or on day 99 if the overflow puts that off.
  var known = Hillside { is_steady: true }.history((net, day) => {
    if net == 0 and 60 < day <= 90 { 40 } else { 100 }
  })

  (day, spilled) = each((60, Liters(189.99)), (66, 0), (90, 0), (96, 0), (99, 189.99))
  hillside.use_small_tank(edit known, 0, 50, day, day)
  expect first_row(known).map(row => (row.overflows, row.spilled)) == (1, spilled)
}
