// Learns how much one net usually catches for each liter that one of its neighbors does.
import ./gauge { Catch }
import ./units { Liters }
import ./verdict { short_percent }

// A net's catch, in millionths of its neighbor's.
pub type Ratio = Int where it >= 0

pub const million = 1_000_000
const lessons_needed = 4

// Whether a neighbor's readings match a period well enough to learn from. The margin has to stay
// below what counts as a shortfall, or reading days alone could open a case.
pub fn is_matched(neighbor: Catch) -> Bool {
  neighbor.most is some(most) and most * 3 <= neighbor.likely * 4
}

pub fn ratio(own: Liters, neighbor: Liters) -> Ratio {
  require own >= 0 and neighbor > 0
  claim result == own.units * million / neighbor.units

  own.units.mul_div(million, neighbor.units, :floor) else panic("volumes are limited")
}

fn scaled(liters: Liters, by_ratio: Ratio) -> Liters {
  claim result.units * million <= liters.units * by_ratio < (result.units + 1) * million

  liters.mul_div(by_ratio, million, :floor) else panic("volumes and dates are limited")
}

fn scaled_up(liters: Liters, by_ratio: Ratio) -> Liters {
  claim (result.units - 1) * million < liters.units * by_ratio <= result.units * million

  liters.mul_div(by_ratio, million, :ceiling) else panic("volumes and dates are limited")
}

pub type Baseline {
  pub readonly lessons: List<Ratio> = [],  // From the lowest to the highest.
  pub readonly usual: Ratio? = none,
}
  claim if @usual is some(usual) { @lessons.has(usual) }

  // Nothing lowers it, so not even a fault that nobody has noticed can become the new normal.
  claim every method {
    if old @usual is some(before) { @usual is some(now) and now >= before }
  }

pub fn Baseline.new() -> Baseline { Baseline {} }

// The usual ratio is the highest that two thirds of the lessons have ever reached. With the median
// in its place, a lucky start would set the bar too high for good.
pub fn Baseline.learn(edit self, lesson: Ratio) {
  claim every known in @lessons { known == lesson or (old @lessons).has(known) }
  claim @lessons.size == (old @lessons).size + 1 and (@lessons.size < 4 or @usual is not none)

  // A net can tear before it's being judged. A shortfall beside every earlier lesson isn't
  // believed.
  is_short = @lessons.size >= 2 and lesson * 100 < @lessons[0] * short_percent
  believed = if is_short { @lessons[0] } else { lesson }
  @lessons.insert(@lessons.partition_point(known => known <= believed), believed)
  if @lessons.size < lessons_needed { return }

  reached = @lessons[(@lessons.size - 1) / 3]
  @usual = max(reached, @usual else reached)
}

// What the net should have caught, going by this neighbor. It's none while still learning.
pub fn Baseline.expected(self, neighbor: Catch) -> Catch? {
  claim (result is none) == (@usual is none)

  // Rounding only widens the range, and by less than a hundredth of a liter at each end.
  claim if result is some(due) and @usual is some(share) {
    0 <= neighbor.least.units * share - due.least.units * million < million
      and match neighbor.most {
        some(most) =>
          due.most is some(limit) and 0 <= limit.units * million - most.units * share < million
        none => due.most is none
      }
  }

  usual = try @usual
  Catch {
    least: scaled(neighbor.least, usual),
    likely: scaled(neighbor.likely, usual),
    most: neighbor.most.map(most => scaled_up(most, usual)),
  }
}

// Take two sound nets, which catch `own_size` and `other_size` for each unit of fog. Whatever fog
// there was when their ratio was learned, and whatever there is later, the least that's expected of
// the net is at most a third more than it catches.
pub proof fn sound_net_is_barely_overrated(
  own_size: Size,
  other_size: Size,
  fog_then: Size,
  own_then: Liters,
  other_then: Catch,
  learned: Ratio,
  fog_later: Size,
  other_later: Catch,
) {
  require own_then.units == own_size * fog_then and other_then.likely > 0
  require other_then.most is some(most) and most.units >= other_size * fog_then
  require other_later.least.units <= other_size * fog_later
  require learned == own_then.units * million / other_then.likely.units

  claim if is_matched(other_then) {
    scaled(other_later.least, learned).units * 3 <= own_size * fog_later * 4
  }

  // That's so before rounding too.
  spec is_close = (other_then.most else 0).units * 3 <= other_then.likely.units * 4
  claim if is_close {
    other_later.least.units * learned * 3 <= own_size * fog_later * 4 * million
  }

  if not is_close { return }
  likely = other_then.likely.units
  prove learned * likely <= own_size * fog_then * million

  // The learned ratio is at most a third above the true one.
  prove learned * other_size * 3 <= own_size * million * 4
  prove learned * other_size * 3 * fog_later <= own_size * million * 4 * fog_later
}
