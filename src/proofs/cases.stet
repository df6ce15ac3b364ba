// What the claims about cases mean.
part of cases

spec fn is_fault_in(tracks: [Track], member: Member) -> Bool {
  tracks.get(member.net) is some(followed) and followed.faults.has(member.fault)
}

spec fn times_listed(member: Member, cases: [Case]) -> Int {
  cases.sum(case => case.members.count_of(member))
}

spec fn share_a_pipe(known: History, a: Member, b: Member) -> Bool {
  a.pipe(known) is some(pipe) and b.pipe(known) == pipe
}

spec fn are_linked(known: History, a: Member, b: Member) -> Bool {
  a.fault.since < b.fault.opened and b.fault.since < a.fault.opened and share_a_pipe(known, a, b)
}

spec fn has_link(known: History, members: [Member], new: Member) -> Bool {
  any member in members { are_linked(known, member, new) }
}

// A case with several faults has one pipe, and each of them dropped together with another.
spec fn Case.has_one_cause(self, known: History) -> Bool {
  @members.size == 1 or every member in @members {
    every other in @members { share_a_pipe(known, member, other) }
      and any other in @members { other != member and are_linked(known, member, other) }
  }
}

// Faults on one pipe that dropped together are never in different cases.
spec fn are_separate(known: History, cases: [Case]) -> Bool {
  every one in cases {
    every another in cases {
      one == another or every a in one.members {
        every b in another.members { not are_linked(known, a, b) }
      }
    }
  }
}
