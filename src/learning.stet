// Learns each net's usual ratio to its neighbors, one lesson at a time.
part of survey

// A net learns from more neighbors than it's judged by, so that there are some to spare.
const max_teachers = 8

// A net's baseline against one neighbor. The next lesson starts at the net's reading
// `lesson_start`.
type Pairing {
  other: NetId,
  is_connected: Bool,
  baseline: Baseline,
  lesson_start: Size = 0,
  learned_until: Day? = none,
  samples: ProofOnly<List<Sample>> = proof_only([]),
}
  // The baseline has learned from these and from nothing else.
  claim every ratio in @baseline.lessons {
    any sample in @samples { sample.ratio == ratio }
  }

// A lesson's ratio, and the time that it was measured over.
type Sample { span: Span, ratio: Ratio }

// A limited lesson counts for no more than the highest before it.
fn Pairing.learn(edit self, sample: Sample, is_limited: Bool) {
  if is_limited and @baseline.lessons.last() is some(highest) and highest < sample.ratio {
    @baseline.learn(highest)
  } else {
    @baseline.learn(sample.ratio)
  }

  @learned_until = sample.span.end
  @samples = proof_only(@samples + [sample])
}

fn Pairing.forget(edit self) {
  @baseline = Baseline()
  @samples = proof_only([])
}

fn learn(edit watches: List<Watch>, period: PeriodId) {
  // Nothing is learned from a day until all of its readings, and all earlier ones, are judged.
  proved require is_period_of(watches, period) and is_judged_until(watches, period.end)

  proved require is_fairly_learned(watches)

  // No usual ratio falls, and nothing else changes.
  claim has_only_learned(old watches, watches) and is_fairly_learned(watches)

  for is_connected in [false, true] {
    invariant has_only_learned(old watches, watches) and is_fairly_learned(watches)

    var teachers = 0
    for at in 0..watches[period.net].pairings.size {
      if watches[period.net].pairings[at].is_connected != is_connected { continue }
      if learn_from(edit watches, period, at) { teachers += 1 }
      if teachers == max_teachers { break }
    }
  }
}

// A lesson starts at each of the net's readings, and lasts until the neighbor's readings match it.
// Of those that end together, only the shortest is looked at. Returns whether the neighbor counts
// toward `max_teachers`.
fn learn_from(edit watches: List<Watch>, period: PeriodId, at: Size) -> Bool {
  proved require is_fairly_learned(watches)

  claim has_only_learned(old watches, watches) and is_fairly_learned(watches)

  watch = watches[period.net]
  teacher = watches[watch.pairings[at].other]

  // A neighbor that isn't up yet, or is no longer read, mustn't take the place of one that is.
  is_being_read = teacher.gauge.covers(period.end)

  // Either net may yet turn out to have been faulty after this, so later days have to wait.
  until = min(watch.track.settled_until(), teacher.track.settled_until())
  last = watch.gauge.marks.partition_point(mark => mark.day <= until) - 1

  var next = watch.pairings[at].lesson_start
  while next < last and not watch.awaits_match(teacher, watch.gauge.span(next, last)) { next += 1 }
  if next == watch.pairings[at].lesson_start { return is_being_read }

  lesson = lesson_from(watches, watch, watch.pairings[at], next - 1, last)
  edit pairing = watches[period.net].pairings[at]
  pairing.lesson_start = next
  match lesson {
    :taken(sample) => pairing.learn(sample, is_limited: false)
    :limited(sample) => pairing.learn(sample, is_limited: true)
    :refused(_) => {}
  }

  proof fair_lessons_add_up(old watches, watches)
  is_being_read and lesson is not :refused(:neighbor)
}

// Whether a lesson has to go on, because all that's wrong with it so far is the reading days.
fn Watch.awaits_match(self, teacher: Watch, span: Span) -> Bool {
  teacher.typical_catch(span) is some(other)
    and not baseline.is_matched(other)
    and @typical_catch(span) is not none
}

// What the net caught in this time, if that's known to show how it usually does. There's none for
// a time with no readings, a dry start, a fault, or a reading that gave only a minimum.
fn Watch.typical_catch(self, span: Span) -> Catch? {
  claim if result is not none { @was_typical(span) }

  if not @is_past_dry_start(span.start) or not @track.was_sound(span) { return none }
  caught = try @gauge.during(span)
  if caught.most is none { none } else { caught }
}

type Lesson = taken(Sample) | limited(Sample) | refused(Cause)

// Whose readings a lesson was refused for. If it's the neighbor's, a farther one is asked too.
type Cause = net | neighbor

// Decides what's learned from the time between two of the net's readings. All the rules for that
// are here, and the first that applies wins.
fn lesson_from(
  watches: [Watch],
  watch: Watch,
  pairing: Pairing,
  first: Size,
  last: Size,
) -> Lesson {
  proved require pairing.other < watches.size and first < last < watch.gauge.marks.size
  proved require watch.is_ready_for(watches[pairing.other], watch.gauge.span(first, last))

  claim if result is :taken(sample) | :limited(sample) {
    is_fair(sample, watch, watches[pairing.other])
  }

  claim if result is :taken(sample) | :limited(sample) {
    watch.has_fog(sample.span) and watches[pairing.other].has_fog(sample.span)
  }

  // A neighbor with an open fault teaches nothing, even about the days since its last reading.
  claim if result is :taken(sample) | :limited(sample) {
    every fault in watches[pairing.other].track.faults { fault.was_over_by(sample.span.start) }
  }

  teacher = watches[pairing.other]
  span = watch.gauge.span(first, last)

  // Both nets have to have caught what they usually do, and in real fog.
  own = watch.typical_catch(span) else return :refused(:net)
  other = teacher.typical_catch(span) else return :refused(:neighbor)
  is_dry = watch.track.checks[first..last].all(checked => checked.verdict is :dry)
  if is_dry or own.likely < watch.climate.dry_limit(span) { return :refused(:net) }
  if other.likely < teacher.climate.dry_limit(span) { return :refused(:neighbor) }

  // Beside a neighbor that runs low, a net looks larger than it is, and a usual ratio never falls.
  // So once there is one, any doubt about the neighbor is enough.
  sample = Sample { span, ratio: baseline.ratio(own.likely, other.likely) }
  is_doubtful = teacher.looked_low(span)
  if pairing.baseline.usual is not none {
    is_misleading = is_doubtful or teacher.went_ungraded(span) or teacher.stayed_low(span)
    return if is_misleading { :refused(:neighbor) } else { :taken(sample) }
  }

  // Until then lessons can be scarce, so a doubtful one is kept if an earlier one can limit it.
  if is_doubtful and pairing.baseline.lessons.is_empty() { return :refused(:neighbor) }
  if teacher.stayed_low(span) { return :refused(:neighbor) }

  // But these first lessons set the ratio by themselves. A new neighbor would take a net that the
  // others know to be low for a small one, and one wrong number could be behind all of them.
  if watch.is_known_low(watches, span) { return :refused(:net) }
  if watch.reuses_high_reading(teacher, sample, pairing.learned_until) { return :refused(:net) }

  if is_doubtful { :limited(sample) } else { :taken(sample) }
}

// Lessons overlap where reading days differ. This says whether a period that stands out in this
// one has already gone into the one before.
fn Watch.reuses_high_reading(self, teacher: Watch, sample: Sample, learned_until: Day?) -> Bool {
  shared_until = learned_until else return false
  @track.checks.any(checked => {
    sample.span.start <= checked.span.start < shared_until and @stands_out(checked, teacher, sample)
  })
}

// Whether this one period raises a lesson's ratio by more than a quarter.
fn Watch.stands_out(self, period: Check, teacher: Watch, sample: Sample) -> Bool {
  own = @caught(sample.span).likely - period.caught
  other = teacher.caught(sample.span).likely - teacher.caught(period.span).likely
  other > 0 and baseline.ratio(own, other) < sample.ratio * 4 / 5
}
