// Goes through the history day by day, judging each reading and then learning from it.
part proofs/replay_rules, proofs/survey, proofs/weather

import ./baseline { Baseline, Ratio, million }
import ./gauge { Catch, Gauge }
import ./history { History, Net, NetId }
import ./neighbors
import ./onset { DryStart, Weather }
import ./streak { Check, Tally }
import ./tank { Reading }
import ./track { Track }
import ./units { Day, Liters, Span }
import ./verdict { Climate, Verdict }

const max_witnesses = 5

// A net learns from more neighbors than it's judged by, so that there are some to spare.
const max_teachers = 8

// How far back to look for readings that make a verdict sure.
const look_back_days = 180

// Returns each net's track, in the order of `known.nets`.
pub fn of(known: History) -> List<Track> {
  // Each reading but the first is judged once, by its own liters.
  claim result.size == known.nets.size and every id, followed in result {
    readings = known.nets[id].tank.readings
    followed.checks.size >= readings.size - 1 and are_checks_of(readings, followed.checks)
  }

  // No weather opens a fault on sound nets, whichever days they're read on.
  claim every fog: Fog {
    if fog.explains(known.nets) {
      every followed in result { followed.faults.is_empty() }
    }
  }

  // Every check is one that `judge` has shown to be founded.
  claim never uses Track.add except [judge]

  replay(known, Weather(known.nets)).map(watch => watch.track)
}

fn replay(known: History, weather: Weather) -> List<Watch> {
  claim are_watches_of(known.nets, result)
  claim every watch in result { watch.track.checks.size >= watch.gauge.marks.size - 1 }

  // Even in hindsight, nothing has been learned from a dry start, an overflow or a faulty period.
  claim is_fairly_learned(result)
  claim every id, watch in result { ends_dry_start(watch.dry_until, known.nets, id, weather) }
  claim every fog: Fog {
    if fog.explains(known.nets) { has_no_sure_shortfall(result) }
  }

  var watches = List.filled_by(known.nets.size, id => Watch(known, id, weather))
  var pending = all_restarts(known, weather)
  all = all_periods(watches)
  days = all.chunks_by(period => period.end)
  spec first = watches
  for day, periods in days {
    invariant carries_on(first, watches) and are_judged(watches, days[..day])
    invariant is_fairly_learned(watches)
    invariant are_restarts_of(known.nets, weather, pending)
    invariant every id, watch in watches {
      ends_dry_start(watch.dry_until, known.nets, id, weather)
    }

    invariant every fog: Fog {
      if fog.explains(known.nets) { has_no_sure_shortfall(watches) }
    }

    restart_before(edit watches, edit pending, periods[0].end)
    spec unjudged = watches
    judge(edit watches, periods)
    prove every fog: Fog {
      if fog.explains(known.nets) { has_no_sure_shortfall(watches) }
    } by {
      sound_day_convicts_nobody(known.nets, fog, unjudged, watches)
    }

    spec judged = watches
    prove are_judged(judged, days[..day + 1])
    for period in periods {
      invariant has_only_learned(judged, watches) and is_fairly_learned(watches)

      proof day_is_complete(first, judged, all, day, period)
      learn(edit watches, period)
    }
  }

  proof no_period_is_dropped(all)
  proof listed_are_judged(first, watches, all, Int.max_value())
  restart_before(edit watches, edit pending, Int.max_value())
  watches
}

// A day's readings are all judged before any takes effect, so their order doesn't matter.
fn judge(edit watches: List<Watch>, periods: [Period]) {
  proved require is_fairly_learned(watches)

  claim carries_on(old watches, watches) and is_fairly_learned(watches)
  claim expect_the_same(old watches, watches)
  claim every period in periods { is_judged(watches, period) }
  claim adds_founded_checks(old watches, watches)

  checks = periods.map(period => check(watches, period))

  for at, period in periods {
    invariant carries_on(old watches, watches) and is_fairly_learned(watches)

    spec earlier = watches
    watches[period.net].add(period.reading, checks[at])
    proof lessons_stay_fair(earlier, watches)
  }
}

fn dry_start_of(known: History, id: NetId, life: Size, weather: Weather) -> DryStart? {
  require id < known.nets.size and life <= known.nets[id].relearn_dates.size

  claim ends_dry_start(result?.until, known.nets, id, weather)

  weather.dry_start(known.nets[id], life)
}

type Restart { net: NetId, day: Day, dry_start: DryStart? }

// The earliest comes last.
fn all_restarts(known: History, weather: Weather) -> List<Restart> {
  claim are_restarts_of(known.nets, weather, result)

  var restarts = List<Restart>()
  for id, net in known.nets {
    invariant are_restarts_of(known.nets, weather, restarts)

    for earlier, date in net.relearn_dates.sorted() {
      dry_start = dry_start_of(known, id, earlier + 1, weather)
      restarts.push(Restart { net: id, day: date.day_number(), dry_start })
    }
  }

  restarts.sorted_by(restart => -restart.day)
}

fn restart_before(edit watches: List<Watch>, edit pending: List<Restart>, day: Int) {
  proved require is_fairly_learned(watches)

  claim carries_on(old watches, watches) and is_fairly_learned(watches)

  // Only relearning one of its two nets changes a baseline.
  claim has_only_restarted(old watches, watches, old pending)
  claim pending.is_prefix_of(old pending)

  while pending.last() is some(restart) and restart.day < day {
    invariant pending.is_prefix_of(old pending)
    invariant carries_on(old watches, watches) and is_fairly_learned(watches)

    forget(edit watches, restart.net)
    watches[restart.net].track.restart(restart.day)
    watches[restart.net].begin(restart.dry_start)
    _ = pending.pop()
  }
}

// Drops what was learned about a net, and what others learned from it.
fn forget(edit watches: List<Watch>, net: NetId) {
  claim watches.size == (old watches).size
  claim every id, watch in watches { has_forgotten((old watches)[id], watch, id, net) }

  for id, edit watch in watches { watch.forget(id, net) }
}

// A net's baseline against one neighbor. The next lesson starts at the net's reading
// `lesson_start`.
type Pairing {
  other: NetId,
  is_connected: Bool,
  baseline: Baseline,
  lesson_start: Size = 0,
  learned_until: Day? = none,
  samples: ProofOnly<List<Sample>> = proof_only([]),
}
  // The baseline has learned from these and from nothing else.
  claim every ratio in @baseline.lessons {
    any sample in @samples { sample.ratio == ratio }
  }

// A lesson's ratio, and the time that it was measured over.
type Sample { span: Span, ratio: Ratio }

// A doubtful lesson counts for no more than the highest before it.
fn Pairing.learn(edit self, sample: Sample, is_doubtful: Bool) {
  if is_doubtful and @baseline.lessons.last() is some(highest) and highest < sample.ratio {
    @baseline.learn(highest)
  } else {
    @baseline.learn(sample.ratio)
  }

  @learned_until = sample.span.end
  @samples = proof_only(@samples + [sample])
}

fn Pairing.forget(edit self) {
  @baseline = Baseline()
  @samples = proof_only([])
}

type Watch {
  gauge: Gauge,
  pairings: List<Pairing>,
  climate: Climate,
  track: Track,
  first_repair: Day?,
  dry_until: Day? = none,
}
  claim are_checks_of(@gauge.source.readings, @track.checks)

fn Watch.new(known: History, id: NetId, weather: Weather) -> Watch {
  claim ends_dry_start(result.dry_until, known.nets, id, weather)

  near = neighbors.of(known.nets, id)
  var watch = Watch {
    gauge: Gauge(known.nets[id].tank),
    pairings: pair_with(near.independent, false) + pair_with(near.connected, true),
    climate: Climate(),
    track: Track(),
    first_repair: known.repairs_of(id).first()?.day(),
  }

  watch.begin(dry_start_of(known, id, 0, weather))
  watch
}

fn pair_with(others: [NetId], is_connected: Bool) -> List<Pairing> {
  others.map(other => Pairing { other, is_connected, baseline: Baseline() })
}

fn Watch.begin(edit self, dry_start: DryStart?) {
  @dry_until = dry_start?.until
  @climate = dry_start?.climate else Climate()
}

fn Watch.forget(edit self, id: NetId, relearned: NetId) {
  claim has_forgotten(old self, self, id, relearned)

  for edit pairing in @pairings {
    if id == relearned or pairing.other == relearned { pairing.forget() }
  }
}

fn Watch.has_learned(self) -> Bool { @pairings.any(pairing => pairing.baseline.usual is not none) }

fn Watch.is_past_dry_start(self, day: Day) -> Bool { (@dry_until else day) <= day }

// Whether this time is known to show how the net usually does.
fn Watch.is_typical(self, span: Span) -> Bool {
  claim if result { @was_typical(span) }

  @is_past_dry_start(span.start) and @track.was_sound(span)
}

fn Watch.add(edit self, reading: Size, latest: Check) {
  require reading == @track.checks.size + 1
  proved require is_check_of(@gauge, reading, latest)

  claim stays_typical(old self, self)

  // Neither a fault nor a dry start changes what counts as the net's ordinary catch.
  spec is_in_dry_start = (old @dry_until) is some(day) and latest.span.start < day
  claim if is_in_dry_start or track.is_short(latest) or @track.is_faulty() {
    @climate == old @climate
  }

  // An overflow never lowers it.
  claim if latest.is_minimum {
    one_day = Span { start: 0, end: 1 }
    @climate.least_fog(one_day) >= (old @climate).least_fog(one_day)
  }

  @track.add(latest)
  if latest.verdict is :dry { return }
  span = latest.span
  if not @is_past_dry_start(span.start) or not @track.is_sound_since(span.start) { return }
  if latest.is_minimum {
    @climate.add_minimum(latest.caught, span)
  } else {
    @climate.add(latest.caught, span)
  }
}

fn Watch.caught(self, span: Span) -> Catch {
  @gauge.during(span) else panic("the net's readings cover the span")
}

// The period that ends with one of a net's readings. Its first reading ends none.
type Period { net: NetId, reading: Size, end: Day }

fn all_periods(watches: [Watch]) -> List<Period> {
  claim lists_all(result, watches) and is_in_order(result)
  claim every period in result { is_period_of(watches, period) }

  var periods = List<Period>()
  for net, watch in watches {
    for reading in 1..watch.gauge.marks.size {
      invariant lists_all(periods, watches[..net])

      periods.push(Period { net, reading, end: watch.gauge.marks[reading].day })
    }
  }

  periods.sort_by_int(period => period.end)
  periods
}

fn check(watches: [Watch], period: Period) -> Check {
  claim period.net < watches.size and is_check_of(watches[period.net].gauge, period.reading, result)
  claim is_founded(watches, watches[period.net], result)

  watch = watches[period.net]
  span = watch.gauge.span(period.reading - 1, period.reading)
  own = watch.caught(span)
  unjudged = Check {
    span,
    caught: own.least,
    is_minimum: own.most is none,
    is_thin: watch.climate.is_thin(own, span),
    verdict: :learning,
  }

  expected = expected_of(watches, watch, span) else {
    if watch.has_learned() { return Check { ..unjudged, verdict: :no_neighbor } }
    if is_dry_around(watches, watch, span) { return Check { ..unjudged, verdict: :dry } }
    return unjudged
  }

  judged = verdict.judge(own, expected, watch.climate.dry_limit(span))
  sure_since = find_sure_since(watches, period, judged)
  usual_since = find_usual_since(watches, period, judged)
  Check { ..unjudged, expected: expected.likely, verdict: judged, sure_since, usual_since }
}

// A new net can't tell a trickle from fog, so it goes by the nearest of those that have learned to.
fn is_dry_around(watches: [Watch], watch: Watch, span: Span) -> Bool {
  var asked = 0, dry = 0
  for pairing in watch.pairings {
    witness = watches[pairing.other]
    if not witness.is_past_dry_start(span.end) or not witness.has_learned() { continue }
    if not witness.track.is_reliable() { continue }
    caught = witness.gauge.during(span) else continue
    is_dry = caught.likely < witness.climate.dry_limit(span)
    if is_dry and caught.most is none { continue }
    asked += 1
    if is_dry { dry += 1 }
    if asked == max_witnesses { break }
  }

  dry * 2 > asked
}

// Nets on the same pipe are only asked if no others can say. With `is_strict`, a neighbor has to
// have been reliable all through the span, and not just now.
fn expected_of(watches: [Watch], watch: Watch, span: Span, is_strict: Bool = false) -> Catch? {
  claim if result is some(expected) {
    any pairing in watch.pairings { pairing.expects_at_least(watches, span, expected.least) }
  }

  claim if result?.most is some(most) {
    any pairing in watch.pairings { pairing.expects_at_most(watches, span, most, is_strict) }
  }

  for is_connected in [false, true] {
    var opinions = List<Catch>()
    for pairing in watch.pairings {
      invariant every opinion in opinions {
        any asked in watch.pairings { asked.expects_at_least(watches, span, opinion.least) }
      }

      invariant every opinion in opinions {
        if opinion.most is some(most) {
          any asked in watch.pairings { asked.expects_at_most(watches, span, most, is_strict) }
        }
      }

      if pairing.is_connected != is_connected or pairing.baseline.usual is none { continue }
      witness = watches[pairing.other]
      if not witness.track.is_reliable() { continue }
      if is_strict and not witness.track.is_reliable_since(span.start) { continue }
      caught = witness.gauge.during(span) else continue
      opinions.push(pairing.baseline.expected(caught) else panic("the baseline has been learned"))
      if opinions.size == max_witnesses { break }
    }

    if not opinions.is_empty() { return verdict.consensus(opinions) }
  }

  none
}

// The longer a span is, the less it matters that its ends fall between the neighbors' readings.
fn find_sure_since(watches: [Watch], period: Period, judged: Verdict) -> Day? {
  claim if judged is :short and result is some(start) {
    end = watches[period.net].gauge.marks[period.reading].day
    start < end and is_convicted(watches, watches[period.net], Span { start, end })
  }

  claim if judged is not :short and result is some(start) {
    end = watches[period.net].gauge.marks[period.reading].day
    judged is :usual
      and start < end
      and reaches(70, watches, watches[period.net], Span { start, end }, is_strict: false)
  }

  if judged is not :short and judged is not :usual { return none }

  watch = watches[period.net]
  for first in reverse 0..period.reading {
    span = watch.gauge.span(first, period.reading)
    own = watch.caught(span)
    expected = try expected_of(watches, watch, span)
    if judged is :short {
      if verdict.is_surely_short(own, expected, watch.climate.dry_limit(span)) { return span.start }
      if own.most is none { break }
    } else {
      if verdict.is_surely_sound(own, expected) { return span.start }
      if expected.most is none { break }
    }

    if span.days() >= look_back_days { break }
  }

  none
}

fn find_usual_since(watches: [Watch], period: Period, judged: Verdict) -> Day? {
  claim if result is some(start) {
    end = watches[period.net].gauge.marks[period.reading].day
    start < end and reaches(85, watches, watches[period.net], Span { start, end }, is_strict: true)
  }

  watch = watches[period.net]

  // A low reading after a usual one can still complete the neighbors' period.
  if judged is not :usual and watch.track.checks.last()?.verdict is not some(:usual) { return none }

  for first in reverse 0..period.reading {
    span = watch.gauge.span(first, period.reading)
    is_repaired = watch.first_repair is some(day) and day <= span.start
    if not is_repaired and not watch.track.is_faulty() { break }

    expected = try expected_of(watches, watch, span, is_strict: true)
    if verdict.is_surely_usual(watch.caught(span), expected) { return span.start }
    if expected.most is none or span.days() >= look_back_days { break }
  }

  none
}

fn learn(edit watches: List<Watch>, period: Period) {
  // Nothing is learned from a day until all of its readings, and all earlier ones, are judged.
  proved require is_period_of(watches, period) and is_judged_until(watches, period.end)

  proved require is_fairly_learned(watches)

  // No usual ratio falls, and nothing else changes.
  claim has_only_learned(old watches, watches) and is_fairly_learned(watches)

  for is_connected in [false, true] {
    invariant has_only_learned(old watches, watches) and is_fairly_learned(watches)

    var teachers = 0
    for at in 0..watches[period.net].pairings.size {
      if watches[period.net].pairings[at].is_connected != is_connected { continue }
      if learn_from(edit watches, period, at) { teachers += 1 }
      if teachers == max_teachers { break }
    }
  }
}

// A lesson starts at each of the net's readings, and lasts until the neighbor's readings match it.
// Of those that end together, the shortest is learned. Returns false if the neighbor is no use.
fn learn_from(edit watches: List<Watch>, period: Period, at: Size) -> Bool {
  proved require is_fairly_learned(watches)

  claim has_only_learned(old watches, watches) and is_fairly_learned(watches)

  other = watches[period.net].pairings[at].other

  // Either net may yet turn out to have been faulty after this, so later days have to wait.
  until = min(watches[period.net].track.settled_until(), watches[other].track.settled_until())
  last = watches[period.net].gauge.marks.partition_point(mark => mark.day <= until) - 1

  var start = watches[period.net].pairings[at].lesson_start, shortest = Lesson.unmatched
  while start < last {
    invariant if shortest is :ready(sample) {
      other < watches.size and is_fair(sample, watches[period.net], watches[other])
    }

    lesson = watches[period.net].lesson_from(watches[other], start, last)
    if lesson is :unmatched { break }
    shortest = lesson
    start += 1
  }

  if shortest is :ready(sample)
      and watches[period.net].pairings[at].is_misled_by(watches[other].track, sample.span) {
    shortest = :useless
  }

  if shortest is :ready(sample) and is_poor_start(watches, period.net, at, sample) {
    shortest = :spoiled
  }

  is_doubtful = shortest is :ready(sample) and watches[other].track.looked_low(sample.span)
  edit pairing = watches[period.net].pairings[at]
  pairing.lesson_start = start
  if shortest is :ready(sample) { pairing.learn(sample, is_doubtful) }
  proof fair_lessons_add_up(old watches, watches)

  // A neighbor that isn't up yet, or is no longer read, mustn't take the place of one that is.
  shortest is not :useless and watches[other].gauge.covers(period.end)
}

// Beside a neighbor that runs low, a net looks larger than it is, and a usual ratio never falls.
fn Pairing.is_misled_by(self, teacher: Track, span: Span) -> Bool {
  if @baseline.usual is not none {
    return teacher.looked_low(span) or teacher.went_ungraded(span) or teacher.stayed_low(span)
  }

  // First lessons can be scarce, so a doubtful one is kept if there's an earlier one to limit it.
  (@baseline.lessons.is_empty() and teacher.looked_low(span)) or teacher.stayed_low(span)
}

// The first lessons set a usual ratio by themselves, so they're held to a higher standard. Lessons
// can be scarce, though, so no more are turned down than have to be.
fn is_poor_start(watches: [Watch], net: NetId, at: Size, sample: Sample) -> Bool {
  watch = watches[net]
  pairing = watch.pairings[at]
  if pairing.baseline.usual is not none { return false }

  // A new neighbor would take a net that the others know to be low for a small one.
  if is_low(watches, watch, sample.span) { return true }

  // Lessons overlap where reading days differ, so one wrong number could be behind all of them.
  shared_until = pairing.learned_until else return false
  watch.track.checks.any(checked => {
    sample.span.start <= checked.span.start < shared_until
      and watch.stands_out(checked, watches[pairing.other], sample)
  })
}

// Whether the net was under its usual yield: certainly, or else on average for four weeks.
fn is_low(watches: [Watch], watch: Watch, span: Span) -> Bool {
  expected = expected_of(watches, watch, span) else return false
  if verdict.grade(watch.caught(span).likely, expected.least) is not :usual { return true }

  var recent = Tally {}
  for checked in reverse watch.track.checks {
    if checked.verdict is :learning { break }
    recent.add(checked)
    if recent.days >= 28 { return recent.grade() is not :usual }
  }

  false
}

// Whether this one period raises a lesson's ratio by more than a quarter.
fn Watch.stands_out(self, period: Check, teacher: Watch, sample: Sample) -> Bool {
  own = @caught(sample.span).likely - period.caught
  other = teacher.caught(sample.span).likely - teacher.caught(period.span).likely
  other > 0 and baseline.ratio(own, other) < sample.ratio * 4 / 5
}

type Lesson =
  | ready(Sample)
  | unmatched  // The reading days don't line up well enough yet, so the lesson goes on.
  | spoiled    // The net was dry, overflowed or faulty, so no other neighbor would do better.
  | useless    // The neighbor was, or has no readings for this time.

// What the time between two of the net's readings teaches.
fn Watch.lesson_from(self, teacher: Watch, first: Size, last: Size) -> Lesson {
  claim if result is :ready(sample) { is_fair(sample, self, teacher) }
  claim if result is :ready(sample) { @has_fog(sample.span) and teacher.has_fog(sample.span) }

  // A neighbor with an open fault teaches nothing, even about the days since its last reading.
  claim if result is :ready(sample) {
    every fault in teacher.track.faults { fault.was_over_by(sample.span.start) }
  }

  span = @gauge.span(first, last)
  own = @caught(span)
  if own.most is none or not @is_typical(span) { return :spoiled }

  other = teacher.gauge.during(span) else return :useless
  if other.most is none or not teacher.is_typical(span) { return :useless }
  if not baseline.is_matched(other) { return :unmatched }
  if @track.checks[first..last].all(checked => checked.verdict is :dry) { return :spoiled }
  if own.likely < @climate.dry_limit(span) { return :spoiled }
  if other.likely < teacher.climate.dry_limit(span) { return :useless }
  :ready(Sample { span, ratio: baseline.ratio(own.likely, other.likely) })
}
