// What the claims about dry starts mean.
part of onset

// How many periods reached this daily catch, in hundredths of a liter, and how many days they
// cover.
spec fn wet_count(fog: Int, periods: [FogPeriod]) -> Int {
  periods.count(period => period.daily.units >= fog)
}

spec fn wet_days(fog: Int, periods: [FogPeriod]) -> Int {
  periods.sum(period => {
    if period.daily.units >= fog { period.span.end - period.span.start } else { 0 }
  })
}

spec fn is_lasting(fog: Int, periods: [FogPeriod]) -> Bool {
  wet_count(fog, periods) >= 3 and wet_days(fog, periods) >= 12
}

spec fn looks_ahead_to_lasting_fog(periods: [FogPeriod]) -> Bool {
  every at, period in periods {
    period.best_fog == 0 or is_lasting(period.best_fog.units, periods[at..])
  }
}

// Whether a net caught less on this day than a quarter of some lasting fog that it had later.
spec fn is_trickle_on(day: Int, periods: [FogPeriod]) -> Bool {
  any at, period in periods {
    period.span.start <= day < period.span.end
      and not period.is_minimum
      and period.daily.units * 4 < period.best_fog.units
      and is_lasting(period.best_fog.units, periods[at..])
  }
}

// Whether one of its periods takes in all of this time, and isn't dry just by giving a minimum.
spec fn Voter.can_tell(self, span: Span) -> Bool {
  any period in @life.periods {
    period == @periods[0]
      and period.span.start <= span.start
      and span.end <= period.span.end
      and not (period.is_minimum and period.daily.units * 4 < period.best_fog.units)
  }
}

spec fn has_trickle_on(day: Int, nets: [Net]) -> Bool {
  any net in nets {
    lives_of(net) returns _ and any life in lives_of(net) { is_trickle_on(day, life.periods) }
  }
}

spec fn Weather.is_dry_on(self, day: Int) -> Bool {
  any voted, is_dry in @is_dry { voted == day and is_dry }
}
