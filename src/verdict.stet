// Judges what a net caught against what its neighbors say that it should have.
part proofs/verdict

import ./gauge { Catch }
import ./units { Liters, Span }

pub const short_percent = 70
const usual_percent = 85
pub const least_daily_fog: Liters = 1

pub table Verdict | is_measured: Bool | description: Str {
  learning        | false             | "still learning"
  no_neighbor     | false             | "no neighbor to compare with"
  dry             | false             | "too little fog to tell"
  minimum         | false             | "only a minimum is known"
  short           | true              | "short"
  below           | true              | "a little low"
  usual           | true              | "usual"
}

// How much a net catches on an ordinary foggy day.
pub type Climate { liters: Liters = 0, days: Size = 0 }

pub fn Climate.new() -> Climate { Climate {} }

pub fn Climate.of(daily: Liters, days: Size) -> Climate { Climate { liters: daily * days, days } }

pub fn Climate.add(edit self, liters: Liters, span: Span) {
  // No one period turns what was the ordinary catch into clear weather.
  claim if old @days > 0 {
    @least_fog(Span { start: 0, end: 1 }) <= (old self).daily().units
  }

  if liters < @dry_limit(span) { return }

  // A cloudburst or a slip of the pen counts for three times the ordinary catch at most.
  @liters += if @days == 0 { liters } else { min(liters, @daily() * 3 * span.days()) }
  @days += span.days()
  prove if old @days > 0 { @liters.units <= (old self).daily().units * 3 * @days }
}

// The net caught this or more, so it can only raise the ordinary catch.
pub fn Climate.add_minimum(edit self, liters: Liters, span: Span) {
  spec one_day = Span { start: 0, end: 1 }
  claim @least_fog(one_day) >= (old self).least_fog(one_day)

  if @days > 0 and liters <= @daily() * span.days() { return }
  spec third = if @days == 0 { 0 } else { @liters.units.floor_div(3 * @days) }
  prove if @days > 0 {
    3 * third <= @daily().units and 3 * third * @days <= @liters.units
  }

  prove if @days > 0 { 3 * third * span.days() <= @daily().units * span.days() }
  @add(liters, span)
  prove if old @days > 0 { 3 * third * @days <= @liters.units }
}

fn Climate.daily(self) -> Liters {
  require @days > 0
  claim result.units == max(@liters.units.floor_div(@days), 100)

  max(@liters.div(@days, :floor), least_daily_fog)
}

// The fewest hundredths of a liter that count as fog.
pub spec fn Climate.least_fog(self, span: Span) -> Int {
  third = if @days <= 0 { 0 } else { @liters.units.floor_div(3 * @days) }
  max(third, 100) * (span.end - span.start)
}

// Less than this is clear weather: a third of the ordinary catch, and at least a liter a day. Thin
// fog reaches nets too unevenly to compare them.
pub fn Climate.dry_limit(self, span: Span) -> Liters {
  claim result.units == @least_fog(span)

  max(@daily_third(), least_daily_fog) * span.days()
}

fn Climate.daily_third(self) -> Liters {
  if @days == 0 { 0 } else { @liters.div(3 * @days, :floor) }
}

// Whether the net certainly caught under a third of its ordinary catch, if it has one yet.
pub fn Climate.is_thin(self, own: Catch, span: Span) -> Bool {
  own.most is some(most) and most < @daily_third() * span.days()
}

fn median(amounts: [Liters]) -> Liters {
  require amounts.size > 0
  claim amounts.any(amount => amount >= result)
  claim amounts.any(amount => amount <= result)

  sorted = amounts.sorted()
  (sorted[(sorted.size - 1) / 2] + sorted[sorted.size / 2]).div(2, :floor)
}

// Combines what each neighbor expects, so that one odd neighbor is outvoted.
pub fn consensus(opinions: [Catch]) -> Catch {
  require opinions.size > 0
  claim opinions.any(opinion => opinion.least >= result.least)
  claim if result.most is some(agreed) {
    opinions.any(opinion => opinion.most is some(limit) and limit <= agreed)
  }

  least = median(opinions.map(opinion => opinion.least))
  likely = median(opinions.map(opinion => opinion.likely))
  exact = opinions.filter(opinion => opinion.most is not none)
  if exact.is_empty() { return Catch { least, likely, most: none } }

  // Neighbors that overflowed can raise what's certain and what's likely, but lower neither. If
  // they raise the estimate past all that the others allow, the upper end is unknown.
  most = median(exact.filter_map(opinion => opinion.most))
  Catch {
    least: max(least, median(exact.map(opinion => opinion.least))),
    likely: max(likely, median(exact.map(opinion => opinion.likely))),
    most: if likely <= most { most } else { none },
  }
}

pub fn grade(caught: Liters, expected: Liters) -> Verdict {
  if caught * 100 < expected * short_percent { return :short }
  if caught * 100 < expected * usual_percent { :below } else { :usual }
}

// The likeliest verdict. It can be wrong when neighbors were read on other days.
pub fn judge(own: Catch, expected: Catch, dry_limit: Liters) -> Verdict {
  claim if expected.likely < dry_limit { not result.is_measured }
  claim if own.most is none { result is not :short and result is not :below }
  claim (result is :short)
    == (own.most is not none
      and expected.likely >= dry_limit
      and own.likely.units * 10 < expected.likely.units * 7)
  claim if result is :usual { own.likely.units * 100 >= expected.likely.units * 85 }

  if expected.likely < dry_limit {
    if expected.most is none { return :minimum }

    // If the net did see fog, it's the neighbors that can't be relied on.
    return if own.likely < dry_limit { :dry } else { :no_neighbor }
  }

  graded = grade(own.likely, expected.likely)
  if own.most is none and graded is not :usual { return :minimum }
  if expected.most is none and graded is not :short { return :minimum }
  graded
}

// Whether the net was short in real fog, whichever days that fog came on.
pub fn is_surely_short(own: Catch, expected: Catch, dry_limit: Liters) -> Bool {
  claim if own.most is none or expected.least < dry_limit { not result }
  claim if own.most is some(most) and expected.least >= dry_limit {
    result == (most.units * 100 < expected.least.units * 70)
  }

  expected.least >= dry_limit and own.most is some(most) and grade(most, expected.least) is :short
}

// Whether the net wasn't short, whichever days the fog came on.
pub fn is_surely_sound(own: Catch, expected: Catch) -> Bool {
  claim result == (expected.most is some(most) and own.least.units * 100 >= most.units * 70)

  expected.most is some(most) and grade(own.least, most) is not :short
}

// Whether the net had its usual yield, whichever days the fog came on.
pub fn is_surely_usual(own: Catch, expected: Catch) -> Bool {
  spec reaches = expected.most is some(most) and own.least.units * 100 >= most.units * 85
  claim if result { reaches }
  claim if reaches and (expected.most else 0) >= 0 { result }

  expected.most is some(most) and grade(own.least, most) is :usual
}
