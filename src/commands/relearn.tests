// Tests of `fogwatch relearn`, and the round's advice to run it.
import server/scenarios { write_file }
import /src/main {
  add_rows, header, in_a_row, on, output_of, round_lines, showing, visits, with_nets,
}
import ./sites { add_weeks, torn, with_learned_site, with_rising_fog, with_site }

test "relearning closes a case, but doesn't pass for a repair" with scenarios {
  with_learned_site(() => {
    _ = add_weeks(5, [torn, torn, torn])
    _ = output_of("repair A 2020-07-21")
    _ = output_of("relearn A 2020-07-22")
    expect output_of("cases").ends_with("relearned 2020-07-22\n")
    _ = add_weeks(8, List.filled(8, torn))
    expect round_lines() == ["Nothing to inspect."]
    expect output_of("repairs").contains("unknown: usual yield not learned yet")
    _ = output_of("forget relearn A 2020-07-22")
    expect output_of("cases").ends_with("open\n")
  })
}

test "relearning two sound nets in thicker fog leaves a torn one on the round" with scenarios {
  with_nets(in_a_row("A B C D E"), () => {
    _ = add_rows([
      showing("A B D E", 300, "05-01", "06-30"),
      showing("C", 300, "05-01", "05-31"),
      showing("C", 120, "06-03", "06-30"),
      showing("A B", 1230, "07-03", "07-30"),
      showing("C", 468, "07-03", "07-30"),
      showing("D E", 1170, "07-03", "07-30"),
    ])

    before = round_lines()
    expect before[1] == "   C is at 39% of usual since 2026-05-31"
    for net in ["D", "E"] { _ = output_of("relearn {net} 2026-07-30") }
    expect round_lines() == before

    _ = add_rows([
      showing("A B", 1230, "08-02", "08-29"),
      showing("C", 468, "08-02", "08-29"),
      showing("D E", 1170, "08-02", "08-29"),
    ])
    expect round_lines() == [
      "1. Check the mesh and gutter of C: about 254 L lost per foggy day",
      "   C is at 38% of usual since 2026-05-31",
    ]
  })
}

test "after one wet first period, the round says which nets to relearn" with scenarios {
  with_rising_fog(() => {
    write_file("wet.csv", header + visits("A B C D", on("2025-10-05"), 4, [[1600; 4]]))
    expect output_of("add --replace wet.csv") == """
      Added 0 readings, corrected 4.

      Inspection round, from readings up to 2026-06-14
      Nothing to inspect.
      Catching too little to learn. If the fog and net are as usual, relearn: A 2025-10-05, B 2025-10-05, C 2025-10-05, D 2025-10-05

      """

    for net in ["A", "B", "C", "D"] { _ = output_of("relearn {net} 2025-10-05") }
    expect round_lines()[1..] == ["   B is at 20% of usual since 2026-05-01"]
  })
}

// A catches just under a third of its first week, B under a liter a day but over a third, and C
// has never had fog.
test "only a net that's under a third of an ordinary catch is told to relearn" with scenarios {
  with_site(() => {
    _ = add_weeks(0, List.filled(2, [420, 14, 6]) + List.filled(4, [139, 5, 0]))
    expect round_lines()[1..] == [
      "Catching too little to learn. If the fog and net are as usual, relearn: A 2020-06-08",
      "Still learning: B, C",
    ]

    _ = output_of("relearn A {each("2020-06-08", "2020-07-06")}")
    expect round_lines()[1..] == ["Still learning: A, B, C"]
  })
}

const relearn_b =
  "Can't be judged since the repair. If the net and its neighbors are sound, relearn: B 2026-06-30"

test "when a net that was poor from the start is mended, the round says to relearn it"
    with scenarios {
  with_nets(in_a_row("A B C"), () => {
    _ = add_rows([
      showing("A C", 300, "05-01", "08-02"),
      showing("B", 120, "05-01", "06-30"),
      showing("B", 300, "07-03", "08-02"),
    ])
    _ = output_of("repair B 2026-06-30")
    expect round_lines() == [
      "1. Check the mesh and gutter of A: about 150 L lost per foggy day",
      "   A is at 41% of usual since 2026-06-30",
      "2. Check the mesh and gutter of C: about 150 L lost per foggy day",
      "   C is at 41% of usual since 2026-06-30",
      "Repaired, and waiting for readings: B",
      relearn_b,
    ]

    _ = output_of("relearn B 2026-06-30")
    expect round_lines() == ["Nothing to inspect."]
  })
}

test "the round says to relearn a net that's mended just as its neighbors are relearned"
    with scenarios {
  with_nets(in_a_row("A B C D"), () => {
    _ = add_rows([
      showing("A C D", 300, "05-01", "08-29"),
      showing("B", 300, "05-01", "05-31"),
      showing("B", 120, "06-03", "06-30"),
      showing("B", 300, "07-03", "08-29"),
    ])
    for net in ["A", "C", "D"] { _ = output_of("relearn {net} 2026-06-30") }
    _ = output_of("repair B 2026-06-30")
    expect round_lines() == [
      "1. Check the mesh and gutter of B: about 60 L lost per foggy day",
      "   B is at 40% of usual since 2026-05-31",
      relearn_b,
    ]

    _ = output_of("relearn B 2026-06-30")
    expect round_lines() == ["Nothing to inspect."]
  })
}
