import ./hillside { Hillside, Schedule }
import ./history { Entry }
import ./survey
import ./tank { Reading }

type AnyNet = Int where 0 <= it < 6

type Mishap =
  | relearned(AnyNet, day: u8)
  | repaired(AnyNet, day: u8)
  | unread(AnyNet, from: u8, days: u8)
  | misread(AnyNet, day: u8, liters: u8, is_emptied: Bool, overflowed: Bool)
  | retired(AnyNet)

fn suffer(edit known: History, mishap: Mishap) {
  match mishap {
    :relearned(net, day) => known.relearn(known.nets[net].setup.name, Date.from_day_number(day))
    :repaired(net, day) =>
      known.add_repair(known.nets[net].setup.name, Date.from_day_number(day), "")
    :unread(net, from, days) => for day in Int(from)..Int(from) + days {
      _ = known.nets[net].tank.forget(Date.from_day_number(day))
    }
    :misread(net, day, liters, is_emptied, overflowed) => {
      found = Liters(Int(liters))
      left: Liters = if is_emptied { 0 } else { found }
      reading = Reading { date: Date.from_day_number(day), found, left, overflowed, capacity: 900 }
      _ = known.add([Entry { net, reading }], replace: true)
    }
    :retired(net) => known.nets[net].setup.is_retired = true
  }
}

// The replay checks at run time that it takes readings and relearning in order.
test "no untidy history stops the replay or a report" (
  schedule: Schedule,
  seed: u8,
  yields: [[u8; 4]; 6],
  mishaps: List<Mishap>,
) {
  site = Hillside { schedule, seed, days: 239, capacity: 900, noise: 20 }
  var known = site.history((net, day) => yields[net][day / 60])
  for mishap in mishaps { suffer(edit known, mishap) }

  tracks = survey.of(known)
  expect case_list(known, tracks).lines().size == 1 + tracks.sum(followed => followed.faults.size)
  expect repair_list(known, tracks).lines().size == 1 + known.repairs.size
  expect not round(known, tracks, 5).is_empty()
  jobs = inspection.stops(known, tracks).flat_map(stop => stop.jobs)
  for id, followed in tracks {
    // Each open fault is on the round once, unless the net is retired or its repair is waiting.
    listed = jobs.count(job => job.net == id)
    is_open = followed.is_faulty() and not known.nets[id].setup.is_retired
    expect listed == Int(is_open) or (listed == 0 and repairs.is_waiting(known, id, followed))
    expect periods(followed).lines().size == max(known.nets[id].tank.readings.size, 1)
  }
}
