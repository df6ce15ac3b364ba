// Follows one net's verdicts, and opens and closes its faults.
import ./onset
import ./streak { Check, Streak, Tally }
import ./units { Day, Span }

// `since` is when the net was first back to its usual yield, and `on` is when that was established.
pub type Ending = recovered(since: Day, on: Day) | relearned(on: Day)

pub data Fault {
  since: Day,   // When its first short period began.
  opened: Day,  // When the shortfall was established.
  ending: Ending? = none,
}

pub type Track {
  pub readonly checks: List<Check> = [],
  pub readonly faults: List<Fault> = [],
  streak: Streak = Streak { trend: :shortfall },
  last_doubted: Day? = none,
  last_unreliable: Day? = none,
  first_check: Size = 0,  // The first since the net was last relearned.
}

pub fn Track.new() -> Track { Track {} }

pub fn Track.is_faulty(self) -> Bool { @faults.last() is some(fault) and fault.ending is none }

// Whether other nets can be judged by this one. A shortfall rules that out even before it's a
// fault.
pub fn Track.is_reliable(self) -> Bool {
  not @is_faulty() and not (@streak.run is some(run) and run.sure_spans > 0)
}

// Whether it has been reliable for all of the time after this day.
pub fn Track.is_reliable_since(self, day: Day) -> Bool { (@last_unreliable else day) <= day }

// Whether nothing has looked wrong with the net after this day.
pub fn Track.is_sound_since(self, day: Day) -> Bool { (@last_doubted else day) <= day }

pub fn Track.add(edit self, check: Check) {
  // Only a short period, which the readings leave no doubt about, opens a fault.
  claim if @faults.size != (old @faults).size {
    check.verdict is :short and check.sure_since is not none
  }

  claim if not check.verdict.is_measured { @faults == old @faults }

  @checks.push(check)
  if @streak.add(check) is some(run) {
    match @streak.trend {
      :shortfall => {
        shortfall = Span { start: run.since, end: check.span.end }
        if not onset.may_be_first_fog(@checks[@first_check..], shortfall) {
          @faults.push(Fault { since: run.since, opened: check.span.end })
          @streak = Streak { trend: :recovery }
        }
      }
      :recovery => @end_fault(:recovered(since: run.since, on: check.span.end))
    }
  }

  if @is_faulty() or @streak.run is not none { @last_doubted = check.span.end }
  if not @is_reliable() { @last_unreliable = check.span.end }
}

// Forgets any suspicion, since the net is about to get a new usual yield.
pub fn Track.restart(edit self, day: Day) {
  @end_fault(:relearned(on: day))
  @last_doubted = day
  @last_unreliable = day
  @first_check = @checks.size
}

fn Track.end_fault(edit self, ending: Ending) {
  if @is_faulty() { @faults[@faults.size - 1].ending = ending }
  @streak = Streak { trend: :shortfall }
}

// What the net caught while it had this fault, beside what it should have.
pub fn Track.during(self, fault: Fault) -> Tally {
  var tally = Tally {}
  for check in @checks {
    if fault.ending is some(:recovered(until, _) | :relearned(until)) and check.span.end > until {
      break
    }

    if check.span.start >= fault.since { tally.add(check) }
  }

  tally
}
