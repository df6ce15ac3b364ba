import ./units { Day }

fn setup(name: Name, pipe: Name? = none) -> Setup {
  Setup { name, x: 0, y: 0, capacity: 1000, pipe }
}

fn two_nets() -> History {
  var history = History()
  history.set_up(NetSheet { setups: [setup("Peña", "north"), setup("B")] })
  history
}

fn entry(net: NetId, day: Day, found: Volume, capacity: Volume = 1000) -> Entry {
  date = Date.from_day_number(day)
  Entry { net, reading: Reading { date, found, left: 0, overflowed: false, capacity } }
}

test "updating a net keeps its readings, and the other nets" {
  var history = two_nets()
  _ = history.add([entry(0, 1, 50)])
  history.set_up(NetSheet { setups: [setup("PEÑA", "south")] })
  expect history.nets.map(net => net.setup) == [setup("PEÑA", "south"), setup("B")]
  expect history.nets[0].tank.total() == 50
}

test "a name means one thing" {
  var history = two_nets()
  expect history.set_up(NetSheet { setups: [setup("C"), setup("c")] }) fails Refused {
    reason: "c is listed twice",
  }

  expect history.set_up(NetSheet { setups: [setup("North")] }) fails Refused {
    reason: "north can't be the name of both a net and a pipe",
  }
}

test "a different reading for a known day has to be meant as a correction" {
  var history = two_nets()
  _ = history.add([entry(1, 0, 50)])
  expect history.add([entry(1, 0, 60)]) fails Refused { .. }
  expect history.add([entry(1, 0, 60)], replace: true) == Added { replaced: 1 }
  expect history.nets[1].tank.total() == 60
  expect history.add([entry(1, 0, 60), entry(1, 0, 70)], replace: true) fails Refused {
    reason: "B has two different readings for 1970-01-01",
  }
}

test "a tank can't have more in it than it holds" {
  var history = two_nets()
  expect history.add([entry(1, 0, 1000.01)]) fails Refused {
    reason: "B's reading for 1970-01-01 is more than its tank holds",
  }
}

test "a new tank doesn't change what an old reading means" {
  var history = two_nets(), full = entry(1, 0, 1000)
  _ = history.add([full])
  full.reading.capacity = each(500, 2000)
  expect history.add([full]) == Added { repeated: 1 }
  full.reading.left = 10
  expect history.add([full], replace: true) == Added { replaced: 1 }
  expect history.nets[1].tank.readings[0].is_full()
}

type FewDays = Int where 0 <= it < 8

test "sheets may overlap and come in any order" (sheets: List<List<FewDays>>, liters: [Volume; 8]) {
  var history = two_nets(), days = Set<FewDays>()
  for sheet in sheets {
    known = days.size
    days.extend(sheet)
    new = days.size - known
    added = history.add(sheet.map(day => entry(0, day, liters[day], capacity: 100_000)))
    expect added == Added { new, repeated: sheet.size - new }
  }

  expect history.nets[0].tank.total().units == days.keys().sum(day => liters[day].units)
  expect history.nets[1].tank.total() == 0
}

test "a correction has to fit in the tank too" {
  var history = two_nets()
  _ = history.add([entry(1, 0, 50)])
  expect history.add([entry(1, 0, 1001, capacity: 2000)], replace: true) fails Refused {
    reason: "B's reading for 1970-01-01 is more than its tank holds",
  }
}

test "a pipe's repair leaves out its retired nets" {
  var history = two_nets()
  history.set_up(NetSheet { setups: [Setup { ..setup("C", "north"), is_retired: true }] })
  history.add_repair("north", Date.from_day_number(0), "")
  expect history.repairs[0].nets == ["Peña"]
}
