// What it means for a plan to keep a tank from overflowing.
part of plan

// Whether a tank at this level never fills in this many days, if none brings more than the wet-day
// catch, unless one day could fill it. The amounts are in hundredths of a liter.
spec fn holds_out(capacity: Int, level: Int, wet_day: Int, days: Int) -> Bool {
  level + wet_day >= capacity or every catches: [Int] {
    if catches.size <= days and every caught in catches { caught <= wet_day } {
      level + catches.sum() < capacity
    }
  }
}

// When a tank is next due, once these visits have been made.
spec fn Row.due_after(self, made: [Visit]) -> Int {
  last = made.last() else return @empty_by
  if last.tanks.has(self) { last.day + @lasts } else { @due_after(made[..made.size - 1]) }
}

// Whether none of these visits came after the tank was due, or else after the first day that one
// could.
spec fn Row.is_never_late(self, made: [Visit], first_day: Int) -> Bool {
  last = made.last() else return true
  earlier = made[..made.size - 1]
  last.day <= max(@due_after(earlier), first_day) and @is_never_late(earlier, first_day)
}
