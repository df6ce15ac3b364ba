// Groups faults into cases, each with one suspected cause.
import ./history { History, Name, NetId }
import ./track { Fault, Track }

pub data Member { net: NetId, fault: Fault }

// One net's fault, or the faults of several nets on one pipe that dropped together.
pub data Case { members: List<Member> } where members.size > 0

pub type Suspect = mesh(Name) | pipe(Name)

// Two nets dropped together if each had begun to before the other's shortfall was established. That
// allows for their being read on different days.
fn dropped_together(a: Fault, b: Fault) -> Bool { a.since < b.opened and b.since < a.opened }

fn Case.explains(self, known: History, new: Member) -> Bool {
  pipe = known.nets[new.net].setup.pipe else return false
  @members.all(member => member.net != new.net and known.nets[member.net].setup.is_on(pipe))
    and @members.any(member => dropped_together(member.fault, new.fault))
}

// All cases, in the order that they were opened.
pub fn of(known: History, tracks: [Track]) -> List<Case> {
  var members = List<Member>(), cases = List<Case>()
  for net, followed in tracks {
    for fault in followed.faults { members.push(Member { net, fault }) }
  }

  for member in members.sorted_by(each_member => each_member.fault.opened) {
    if cases.find_where(case => case.explains(known, member)) is some(at) {
      cases[at].members.push(member)
    } else {
      cases.push(Case { members: [member] })
    }
  }

  cases
}

pub fn Case.suspect(self, known: History) -> Suspect {
  first = known.nets[@members[0].net].setup
  if @members.size == 1 { return :mesh(first.name) }
  :pipe(first.pipe else panic("only nets on a pipe share a case"))
}
