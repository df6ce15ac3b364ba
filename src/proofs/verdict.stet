// What the neighbors' consensus can and can't make certain.
part of verdict

// A sound net isn't certainly short, if no neighbor overrates it by more than the third that
// `baseline.sound_net_is_barely_overrated` allows. This is about one net, whatever the others do.
// The claim on `survey.of` is only about a hillside where all are sound.
pub proof fn weather_never_convicts(own: Catch, opinions: [Catch], dry_limit: Liters, truth: Size) {
  require opinions.size > 0
  require every opinion in opinions { opinion.least.units * 3 <= truth * 4 }
  require if own.most is some(most) { truth <= most.units }

  claim not is_surely_short(own, consensus(opinions), dry_limit)
}

// A shortfall that the other neighbors make certain stays so, whatever the full tanks show.
pub proof fn overflows_hide_no_shortfall(own: Catch, opinions: [Catch], dry_limit: Liters) {
  spec rest = opinions.filter(opinion => opinion.most is not none)

  require rest.size > 0

  claim if is_surely_short(own, consensus(rest), dry_limit) {
    is_surely_short(own, consensus(opinions), dry_limit)
  }

  claim if judge(own, consensus(rest), dry_limit) is :short {
    judge(own, consensus(opinions), dry_limit) is :short
  }

  prove rest.filter(opinion => opinion.most is not none) == rest
}

// `truth` is what the net really caught, and `due` is its usual yield for the fog that really came.
// `gauge.range_holds_the_truth` is why the ranges hold them. `survey.usual_yield_is_real` takes the
// 85% on to the replay's own checks, but only this says that the 70% is real.
pub proof fn reading_days_never_acquit(own: Catch, opinions: [Catch], truth: Size, due: Size) {
  require opinions.size > 0 and own.least.units <= truth
  require every opinion in opinions {
    if opinion.most is some(most) { due <= most.units }
  }

  claim if is_surely_usual(own, consensus(opinions)) { truth * 100 >= due * 85 }
  claim if is_surely_sound(own, consensus(opinions)) { truth * 100 >= due * 70 }
}
