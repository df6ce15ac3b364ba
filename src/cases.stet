// Groups faults into cases, each with one suspected cause.
part proofs/cases

import unicode
import ./history { History, Name, NetId }
import ./track { Fault, Track }

pub data Member { net: NetId, fault: Fault }

// One net's fault, or the faults of several nets on one pipe that dropped together.
pub data Case { members: List<Member> } where members.size > 0

pub type Suspect = mesh(Name) | pipe(Name)

// Two nets dropped together if each had begun to before the other's shortfall was established. That
// allows for their being read on different days.
fn dropped_together(a: Fault, b: Fault) -> Bool { a.since < b.opened and b.since < a.opened }

fn Member.pipe(self, known: History) -> Text? {
  known.nets[@net].setup.pipe.map(name => unicode.name_key(name))
}

fn Case.explains(self, known: History, new: Member) -> Bool {
  claim result == has_link(known, @members, new)

  @members.any(member => {
    dropped_together(member.fault, new.fault)
      and new.pipe(known) is some(pipe)
      and member.pipe(known) == pipe
  })
}

// All cases, in the order that they were opened.
pub fn of(known: History, tracks: [Track]) -> List<Case> {
  // Each fault is in exactly one case, and nothing else is in any.
  claim every member: Member {
    times_listed(member, result) == Int(is_fault_in(tracks, member))
  }

  claim every case in result { case.has_one_cause(known) }
  claim are_separate(known, result)

  members = all_faults(tracks).sorted_by(member => member.fault.opened)
  var cases = List<Case>()
  for at, member in members {
    invariant every listed: Member {
      times_listed(listed, cases) == members[..at].count_of(listed)
    }

    cases = with_fault(known, cases, member)
  }

  cases
}

fn all_faults(tracks: [Track]) -> List<Member> {
  claim every member: Member { result.count_of(member) == Int(is_fault_in(tracks, member)) }

  var members = List<Member>()
  for net, followed in tracks {
    for at, fault in followed.faults {
      invariant every member: Member {
        members.count_of(member) == Int(
          if member.net == net {
            followed.faults[..at].has(member.fault)
          } else {
            member.net < net and is_fault_in(tracks, member)
          }
        )
      }

      members.push(Member { net, fault })
    }
  }

  members
}

// Joins a fault with all the cases that explain it, in the place of the first.
fn with_fault(known: History, take cases: List<Case>, new: Member) -> List<Case> {
  proved require are_separate(known, cases) and every case in cases { case.has_one_cause(known) }
  proved require times_listed(new, cases) == 0

  claim are_separate(known, result) and every case in result { case.has_one_cause(known) }
  claim every member: Member {
    times_listed(member, result) == times_listed(member, old cases) + Int(member == new)
  }

  prove every case in cases { not case.members.has(new) }
  var joined = List<Member>(), others = List<Case>(), place = 0
  for at, case in take cases {
    invariant every member: Member {
      joined.count_of(member) + times_listed(member, others)
        == times_listed(member, (old cases)[..at])
    }

    invariant every other in others {
      (old cases).has(other) and not has_link(known, other.members, new)
    }

    invariant joined.is_empty() or has_link(known, joined, new)
    invariant every member in joined {
      member != new
        and share_a_pipe(known, member, new)
        and (are_linked(known, member, new)
          or any other in joined { other != member and are_linked(known, member, other) })
    }

    invariant every member in joined {
      any source in old cases {
        source.members.has(member) and has_link(known, source.members, new)
      }
    }

    if case.explains(known, new) { joined.extend(case.members) } else { others.push(case) }
    if joined.is_empty() { place += 1 }
  }

  joined.push(new)
  others.insert(place, Case { members: joined })
  others
}

pub fn Case.suspect(self, known: History) -> Suspect {
  claim (result is :pipe(_)) == (@members.size > 1)

  first = known.nets[@members[0].net].setup
  if @members.size == 1 { return :mesh(first.name) }
  :pipe(first.pipe else panic("only nets on a pipe share a case"))
}
