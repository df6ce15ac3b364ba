// Amounts of water, and days.
import time

pub type Liters = Decimal(2)

// What one tank can hold. The limit is far above any real tank, and keeps all sums within range.
pub type Volume = Liters where 0 <= it <= 100_000

// A date as a count of days, which is easier to compute with.
pub type Day = time.DayNumber

// The time from a reading on one day to a reading on a later one.
pub data Span { start: Day, end: Day } where start < end

pub fn Span.days(self) -> Int { @end - @start }

pub fn Span.per_day(self, liters: Liters) -> Liters { liters.div(@days(), :floor) }
