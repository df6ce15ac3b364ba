// Plans the inspection round.
import time { Date }
import ./cases { Case, Member, Suspect }
import ./history { History, Net, NetId }
import ./neighbors
import ./repairs { Attempt }
import ./streak { Tally }
import ./track { Track }
import ./units { Day, Liters }

const recent_days = 28

// A net with an open fault, which isn't waiting for a repair to be judged.
pub data Job {
  net: NetId,
  since: Day,
  failed_repair: Date?,
  tally: Tally,   // Since the fault began, or since its failed repair.
  recent: Tally,  // The latest four weeks of that.
}

fn Job.new(member: Member, followed: Track, failed_repair: Date? = none) -> Job {
  start = failed_repair?.day_number() else member.fault.since
  counted = followed.checks.filter(check => check.span.start >= start)
  Job {
    net: member.net,
    since: member.fault.since,
    failed_repair,
    tally: Tally.of(counted),
    recent: Tally.of_latest(counted, recent_days),
  }
}

pub data Stop { suspect: Suspect, jobs: List<Job> } where jobs.size > 0

pub fn Stop.daily_loss(self) -> Liters {
  @jobs.sum(job => job.recent.lost().div(job.recent.days, :half_up))
}

// All that needs a visit, starting with what loses the most water.
pub fn stops(known: History, tracks: [Track]) -> List<Stop> {
  var found = List<Stop>()
  for case in cases.of(known, tracks) {
    open = case.members.filter(member => {
      member.fault.ending is none and not known.nets[member.net].setup.is_retired
    })

    // Once the others on its pipe have recovered, the suspicion falls on the net that's left.
    jobs = open.filter_map(member => job_for(known, member, tracks[member.net]))
    if jobs.size > 0 {
      found.push(Stop { suspect: Case { members: open }.suspect(known), jobs })
    }
  }

  found.sorted_by(stop => -stop.daily_loss().units)
}

fn job_for(known: History, member: Member, followed: Track) -> Job? {
  // Only a repair that was made since the fault began, and is yet to be judged, keeps it off.
  claim if result is none {
    any repair in known.repairs_of(member.net) {
      repair.day() >= member.fault.since
        and repairs.outcome(known, repair, member.net, followed) is :waiting
    }
  }

  latest = repairs.latest(known, member.net, followed) else return Job(member, followed)
  if latest.repair.day() < member.fault.since { return Job(member, followed) }
  match latest.outcome {
    :waiting => none
    :not_restored(_) | :partly_restored(_) => Job(member, followed, latest.repair.date)
    :restored(_) | :superseded | :no_baseline => Job(member, followed)
  }
}

// Starts at the first stop, and always walks on to the nearest.
pub fn walking_order(known: History, chosen: [Stop]) -> List<Stop> {
  claim is_permutation(result, chosen)

  var route = copy chosen
  for next in 1..chosen.size {
    here = known.nets[route[next - 1].jobs[0].net].setup
    nearest = route[next..].find_min_by(stop => {
      neighbors.distance(here, known.nets[stop.jobs[0].net].setup)
    })

    route.swap(next, next + (nearest else panic("there's a stop left")))
  }

  route
}

const overdue_days = 14

// Thin periods that last this long are either a dry season, or a sign that the ordinary catch came
// from a freak one. Only someone who has seen the fog can tell which.
const thin_days = 28

// A net that yields this much after a repair was probably learned while it was poor.
const outgrown_percent = 150

// Why a net may not be known to be fine. The round lists these in this order.
pub table Concern | heading: Str {
  overdue         | "Not read in the last two weeks"
  overflowed      | "Overflowed, so empty more often"
  short           | "Short, but not yet for long enough to open a case"
  fell            | "Less water than was left, so check the tank and net"
  dry             | "Too little fog to judge"
  no_neighbor     | "No neighbor to compare with"
  thin            | "Catching too little to learn. If the fog and net are as usual, relearn"
  learning        | "Still learning"
  unsettled       | "Can't be judged since the repair. If the net and its neighbors are sound, relearn"
}

// A notice that says to relearn the net has the day to do that from.
pub data Notice { concern: Concern, relearn_from: Day? = none }

// `repaired` is the net's latest repair, and `latest_day` is that of the hillside's latest reading.
pub fn notice(net: Net, followed: Track, repaired: Attempt?, latest_day: Day) -> Notice? {
  // The round is only silent about a net that could be graded at one of its last two readings.
  claim if result is none {
    followed.checks.last_items(2).any(check => check.verdict.is_measured)
  }

  reading = net.tank.readings.last() else return Notice { concern: :overdue }
  if latest_day - reading.day() > overdue_days { return Notice { concern: :overdue } }
  if reading.is_full() { return Notice { concern: :overflowed } }
  if not followed.is_reliable() and not followed.is_faulty() { return Notice { concern: :short } }

  latest = followed.checks.last() else return Notice { concern: :learning }
  if latest.is_minimum { return Notice { concern: :fell } }

  // It's normal for one reading to be ahead of the neighbors', so then the one before it speaks.
  told = if latest.verdict is :no_neighbor { followed.checks.last_items(2)[0] } else { latest }

  match told.verdict {
    :learning => {
      if followed.thin_spell() is some(spell) and spell.days() >= thin_days {
        return Notice { concern: :thin, relearn_from: spell.start }
      }

      // It has a case, and no usual yield for its repair to get back to.
      if unjudged_since(repaired) is some(day) and followed.is_faulty() {
        return Notice { concern: :unsettled, relearn_from: day }
      }

      Notice { concern: :learning }
    }
    :no_neighbor | :minimum => {
      // It catches so much more since its repair that its neighbors look faulty.
      if unjudged_since(repaired) is some(day) and has_outgrown(followed, day) {
        return Notice { concern: :unsettled, relearn_from: day }
      }

      Notice { concern: :no_neighbor }
    }
    :dry => Notice { concern: :dry }
    :short | :below | :usual => none
  }
}

// The day of the repair, if it has no result.
fn unjudged_since(repaired: Attempt?) -> Day? {
  attempt = try repaired
  if attempt.outcome is :waiting | :no_baseline { attempt.repair.day() } else { none }
}

fn has_outgrown(followed: Track, since: Day) -> Bool {
  tally = Tally.of(followed.checks.filter(check => check.span.start >= since))
  tally.checks > 0 and tally.caught * 100 >= tally.expected * outgrown_percent
}
