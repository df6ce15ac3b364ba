// Tests of `fogwatch cases`.
import server/scenarios { run_command }
import /src/main { add_rows, on, output_of, refusal, visits }
import ./sites {
  add_weeks, blocked, dry, sound, torn, with_learned_site, with_site, with_tear_after_dry_start,
}

test "a tear is followed through a dry week and an overflow" with scenarios {
  with_learned_site(() => {
    _ = add_weeks(5, [torn, dry, [500, 450, 490], torn])
    expect output_of("cases") == "No case has been opened.\n"
    _ = add_weeks(9, [torn])
    expect output_of("cases") == """
      Suspect    Net  Since       Opened      Yield  Lost L  State
      mesh of A  A    2020-06-29  2020-08-03    40%     720  open

      """
    expect output_of("show a").lines()[4..9] == [
      "2020-06-22  2020-06-29     400                   still learning",
      "2020-06-29  2020-07-06     160       400    40%  short",
      "2020-07-06  2020-07-13       0        11         too little fog to tell",
      "2020-07-13  2020-07-20   >=500       653         only a minimum is known",
      "2020-07-20  2020-07-27     160       400    40%  short",
    ]
    expect run_command("show Z") == refusal("there's no net called Z")
  })
}

test "a pipe's case lists its nets, and closes when they recover" with scenarios {
  with_learned_site(() => {
    _ = add_weeks(5, [blocked, blocked, blocked, sound, sound])
    expect output_of("cases") == """
      Suspect     Net  Since       Opened      Yield  Lost L  State
      pipe north  A    2020-06-29  2020-07-20    25%     900  recovered 2020-08-03
                  B    2020-06-29  2020-07-20    20%     480  recovered 2020-08-03

      """
  })
}

test "a dry start condemns no net, and a later tear is found" with scenarios {
  with_tear_after_dry_start(() => {
    expect output_of("cases").lines()[1..]
      == ["mesh of B  B    2026-05-12  2026-05-24    40%     960  open"]
  })
}

// This is the cost of waiting only four weeks for new fog. The nets are sound and equal, but A
// catches more of a trickle.
test "slowly rising fog can give a sound net a case, until it shows the dry start" with scenarios {
  with_site(() => {
    var rows = List.filled(7, [80, 40, 40]) + List.filled(45, [0; 3])
    for fog in 100..=160 by 5 { rows.push([fog; 3]) }
    _ = add_rows([visits("A B C", on("2025-10-01"), 4, rows)])
    expect output_of("cases").lines()[1..]
      == ["mesh of A  A    2026-04-23  2026-06-02    50%    1690  open"]

    _ = add_rows([visits("A B C", on("2026-06-18"), 4, [[165; 3], [170; 3], [175; 3]])])
    expect output_of("cases") == "No case has been opened.\n"
  })
}
