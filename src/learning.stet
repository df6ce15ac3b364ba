// Learns each net's usual ratio to its neighbors, one lesson at a time.
part of survey

// A net learns from more neighbors than it's judged by, so that there are some to spare.
const max_teachers = 8

// A net's baseline against one neighbor. The next lesson starts at the net's reading
// `lesson_start`.
type Pairing {
  other: NetId,
  is_connected: Bool,
  baseline: Baseline,
  lesson_start: Size = 0,
  learned_until: Day? = none,
  samples: ProofOnly<List<Sample>> = proof_only([]),
}
  // The baseline has learned from these and from nothing else.
  claim every ratio in @baseline.lessons {
    any sample in @samples { sample.ratio == ratio }
  }

// A lesson's ratio, and the time that it was measured over.
type Sample { span: Span, ratio: Ratio }

// A doubtful lesson counts for no more than the highest before it.
fn Pairing.learn(edit self, sample: Sample, is_doubtful: Bool) {
  if is_doubtful and @baseline.lessons.last() is some(highest) and highest < sample.ratio {
    @baseline.learn(highest)
  } else {
    @baseline.learn(sample.ratio)
  }

  @learned_until = sample.span.end
  @samples = proof_only(@samples + [sample])
}

fn Pairing.forget(edit self) {
  @baseline = Baseline()
  @samples = proof_only([])
}

// Whether this time is known to show how the net usually does.
fn Watch.is_typical(self, span: Span) -> Bool {
  claim if result { @was_typical(span) }

  @is_past_dry_start(span.start) and @track.was_sound(span)
}

fn learn(edit watches: List<Watch>, period: Period) {
  // Nothing is learned from a day until all of its readings, and all earlier ones, are judged.
  proved require is_period_of(watches, period) and is_judged_until(watches, period.end)

  proved require is_fairly_learned(watches)

  // No usual ratio falls, and nothing else changes.
  claim has_only_learned(old watches, watches) and is_fairly_learned(watches)

  for is_connected in [false, true] {
    invariant has_only_learned(old watches, watches) and is_fairly_learned(watches)

    var teachers = 0
    for at in 0..watches[period.net].pairings.size {
      if watches[period.net].pairings[at].is_connected != is_connected { continue }
      if learn_from(edit watches, period, at) { teachers += 1 }
      if teachers == max_teachers { break }
    }
  }
}

// A lesson starts at each of the net's readings, and lasts until the neighbor's readings match it.
// Of those that end together, the shortest is learned. Returns false if the neighbor is no use.
fn learn_from(edit watches: List<Watch>, period: Period, at: Size) -> Bool {
  proved require is_fairly_learned(watches)

  claim has_only_learned(old watches, watches) and is_fairly_learned(watches)

  other = watches[period.net].pairings[at].other

  // Either net may yet turn out to have been faulty after this, so later days have to wait.
  until = min(watches[period.net].track.settled_until(), watches[other].track.settled_until())
  last = watches[period.net].gauge.marks.partition_point(mark => mark.day <= until) - 1

  var start = watches[period.net].pairings[at].lesson_start, shortest = Lesson.unmatched
  while start < last {
    invariant if shortest is :ready(sample) {
      other < watches.size and is_fair(sample, watches[period.net], watches[other])
    }

    lesson = watches[period.net].lesson_from(watches[other], start, last)
    if lesson is :unmatched { break }
    shortest = lesson
    start += 1
  }

  if shortest is :ready(sample)
      and watches[period.net].pairings[at].is_misled_by(watches[other], sample.span) {
    shortest = :useless
  }

  if shortest is :ready(sample) and is_poor_start(watches, period.net, at, sample) {
    shortest = :spoiled
  }

  is_doubtful = shortest is :ready(sample) and watches[other].looked_low(sample.span)
  edit pairing = watches[period.net].pairings[at]
  pairing.lesson_start = start
  if shortest is :ready(sample) { pairing.learn(sample, is_doubtful) }
  proof fair_lessons_add_up(old watches, watches)

  // A neighbor that isn't up yet, or is no longer read, mustn't take the place of one that is.
  shortest is not :useless and watches[other].gauge.covers(period.end)
}

// Beside a neighbor that runs low, a net looks larger than it is, and a usual ratio never falls.
fn Pairing.is_misled_by(self, teacher: Watch, span: Span) -> Bool {
  if @baseline.usual is not none {
    return teacher.looked_low(span) or teacher.went_ungraded(span) or teacher.stayed_low(span)
  }

  // First lessons can be scarce, so a doubtful one is kept if there's an earlier one to limit it.
  (@baseline.lessons.is_empty() and teacher.looked_low(span)) or teacher.stayed_low(span)
}

// The first lessons set a usual ratio by themselves, so they're held to a higher standard. Lessons
// can be scarce, though, so no more are turned down than have to be.
fn is_poor_start(watches: [Watch], net: NetId, at: Size, sample: Sample) -> Bool {
  watch = watches[net]
  pairing = watch.pairings[at]
  if pairing.baseline.usual is not none { return false }

  // A new neighbor would take a net that the others know to be low for a small one.
  if watch.is_known_low(watches, sample.span) { return true }

  // Lessons overlap where reading days differ, so one wrong number could be behind all of them.
  shared_until = pairing.learned_until else return false
  watch.track.checks.any(checked => {
    sample.span.start <= checked.span.start < shared_until
      and watch.stands_out(checked, watches[pairing.other], sample)
  })
}

// Whether this one period raises a lesson's ratio by more than a quarter.
fn Watch.stands_out(self, period: Check, teacher: Watch, sample: Sample) -> Bool {
  own = @caught(sample.span).likely - period.caught
  other = teacher.caught(sample.span).likely - teacher.caught(period.span).likely
  other > 0 and baseline.ratio(own, other) < sample.ratio * 4 / 5
}

type Lesson =
  | ready(Sample)
  | unmatched  // The reading days don't line up well enough yet, so the lesson goes on.
  | spoiled    // The net was dry, overflowed or faulty, so no other neighbor would do better.
  | useless    // The neighbor was, or has no readings for this time.

// What the time between two of the net's readings teaches.
fn Watch.lesson_from(self, teacher: Watch, first: Size, last: Size) -> Lesson {
  claim if result is :ready(sample) { is_fair(sample, self, teacher) }
  claim if result is :ready(sample) { @has_fog(sample.span) and teacher.has_fog(sample.span) }

  // A neighbor with an open fault teaches nothing, even about the days since its last reading.
  claim if result is :ready(sample) {
    every fault in teacher.track.faults { fault.was_over_by(sample.span.start) }
  }

  span = @gauge.span(first, last)
  own = @caught(span)
  if own.most is none or not @is_typical(span) { return :spoiled }

  other = teacher.gauge.during(span) else return :useless
  if other.most is none or not teacher.is_typical(span) { return :useless }
  if not baseline.is_matched(other) { return :unmatched }
  if @track.checks[first..last].all(checked => checked.verdict is :dry) { return :spoiled }
  if own.likely < @climate.dry_limit(span) { return :spoiled }
  if other.likely < teacher.climate.dry_limit(span) { return :useless }
  :ready(Sample { span, ratio: baseline.ratio(own.likely, other.likely) })
}
