// Tests of `fogwatch round`, which `add` prints too.
import server/scenarios { write_file }
import /src/main {
  add_rows, header, in_a_row, on, output_of, round_lines, showing, visits, with_nets,
}
import ./sites {
  add_weeks, blocked, dry, sound, torn, with_larger_tanks, with_learned_site, with_loma,
  with_rising_fog, with_site,
}

test "the round follows a pipe case until its last net is mended" with scenarios {
  with_learned_site(() => {
    expect add_weeks(5, [blocked, blocked, blocked]) == """
      Added 9 readings.

      Inspection round, from readings up to 2020-07-20
      1. Check pipe north, and then its nets: about 66 L lost per foggy day
         A is at 25% of usual since 2020-06-29
         B is at 20% of usual since 2020-06-29
      No neighbor to compare with: C

      """

    _ = output_of("repair north 2020-07-20")
    expect round_lines() == [
      "Nothing to inspect.",
      "Repaired, and waiting for readings: A, B",
      "No neighbor to compare with: C",
    ]

    _ = add_weeks(8, [torn, torn, torn])
    expect round_lines() == [
      "1. Check the mesh and gutter of A: about 34 L lost per foggy day",
      "   A is still at 40% of usual after the repair of 2020-07-20",
    ]

    _ = output_of("repair A 2020-08-10")
    _ = add_weeks(11, [sound, sound])
    expect round_lines() == ["Nothing to inspect."]
  })
}

test "the round is kept short, and leaves out retired nets" with scenarios {
  with_learned_site(() => {
    _ = add_weeks(5, [torn, torn, torn, blocked, blocked, blocked])
    expect round_lines("--stops 1")[2] == "Left for a later round: 1 smaller case"
    write_file("nets.csv", "net,x,y,tank,pipe,retired\nA,0,0,500,north,yes\n")
    expect output_of("nets nets.csv") == "Watching 2 nets.\n"
    expect round_lines("--stops 1") == [
      "1. Check the mesh and gutter of B: about 23 L lost per foggy day",
      "   B is at 20% of usual since 2020-07-20",
      "No neighbor to compare with: C",
    ]
  })
}

test "a net that has lately given out is the costliest case" with scenarios {
  with_larger_tanks(() => {
    expect output_of("round") == """
      Inspection round, from readings up to 2026-09-20
      1. Check the mesh and gutter of C: about 100 L lost per foggy day
         C is at 52% of usual since 2026-05-03, and lately at 0%
      2. Check pipe alto, and then its nets: about 80 L lost per foggy day
         A is at 60% of usual since 2026-08-23
         B is at 60% of usual since 2026-08-23

      """
  })
}

test "the round says which nets it can't vouch for" with scenarios {
  with_site(() => {
    expect output_of("round") == "There are no readings yet.\n"
    _ = output_of("add one.csv")
    expect round_lines() == [
      "Nothing to inspect.",
      "Not read in the last two weeks: C",
      "Overflowed, so empty more often: B",
      "Still learning: A",
    ]
  })
}

test "the round says how often to empty a tank that overflowed" with scenarios {
  with_site(() => {
    write_file(
      "full.csv",
      header
        + "2020-06-01,A,0,,\n2020-06-08,A,500,,\n2020-06-06,B,0,,\n2020-06-08,B,400,,yes\n"
        + "2020-06-08,C,500,,\n",
    )
    _ = output_of("add full.csv")
    expect round_lines()[1..] == ["Overflowed, so empty more often: A every 4 days, B every day, C"]
  })
}

test "the round names a tank whose level keeps falling" with scenarios {
  with_learned_site(() => {
    _ = add_weeks(5, [sound, sound, sound])
    write_file(
      "a.csv",
      header + "2020-07-06,A,400,400,\n2020-07-13,A,399,399,\n2020-07-20,A,398,398,\n",
    )
    _ = output_of("add --replace a.csv")
    expect round_lines()
      == ["Nothing to inspect.", "Less water than was left, so check the tank and net: A"]
  })
}

test "clear weather isn't a tear" with scenarios {
  with_learned_site(() => {
    _ = add_weeks(5, [dry, dry, dry, dry])
    expect round_lines() == ["Nothing to inspect.", "Too little fog to judge: A, B, C"]
    _ = add_weeks(9, [torn])
    expect round_lines()[1..] == ["Short, but not yet for long enough to open a case: A"]

    // A reading that's ahead of the neighbors' doesn't hide that.
    write_file("ahead.csv", header + "2020-08-05,A,40,,\n")
    expect output_of("add ahead.csv").ends_with("to open a case: A\n")
  })
}

test "a net that's read more often than the others gets no case from the first fog" with scenarios {
  with_site(() => {
    _ = add_weeks(0, List.filled(7, [28, 14, 14]))
    for week in 7..14 {
      thursday = on("2020-06-01") + 7 * week - 4
      expect add_rows([visits("A", thursday, 7, [[150]])]).contains("Nothing to inspect.")
      expect add_weeks(week, [[200, 350, 350]]).contains("Nothing to inspect.")
    }

    expect round_lines() == ["Nothing to inspect."]
  })
}

test "rising fog holds back a case for only four weeks" with scenarios {
  with_rising_fog(() => {
    expect output_of("round") == """
      Inspection round, from readings up to 2026-06-14
      1. Check the mesh and gutter of B: about 96 L lost per foggy day
         B is at 20% of usual since 2026-05-01

      """

    // It would otherwise have opened on 2026-05-13.
    expect output_of("cases").lines()[1..]
      == ["mesh of B  B    2026-05-01  2026-06-10    20%    4048  open"]
  })
}

// In steady fog, A is read every `gap` days, and B daily, from 2026-06-01.
fn add_stoppages(gap: Int, a: [Int], b: [Int]) -> Text {
  start = on("2026-06-01")
  add_rows([
    visits("A B", start, 1, [[0, 0]]),
    visits("A", start + gap, gap, a.map(liters => [liters; 1])),
    visits("B", start + 1, 1, b.map(liters => [liters; 1])),
  ])
}

test "stoppages that are only certain over several readings teach nothing" with scenarios {
  with_nets(in_a_row("A B", apart: 20, tank: 2500), () => {
    a = List.filled(30, 400) + List.filled(4, 360)
    b = List.filled_by(136, day => if 20 <= day < 116 and (day - 20) % 8 < 5 { 0 } else { 100 })
    expect add_stoppages(4, a, b) == """
      Added 172 readings.

      Inspection round, from readings up to 2026-10-15
      Nothing to inspect.

      """
  })
}

test "stoppages that are only certain along with the days before them teach nothing"
    with scenarios {
  with_nets(in_a_row("A B", apart: 20, tank: 2500), () => {
    offset = each(0..12)
    b = List.filled_by(204, day => {
      if 48 <= day < 156 and (day + offset) % 12 < 5 { 0 } else { 100 }
    })

    expect add_stoppages(12, List.filled(17, 1200), b).ends_with("Nothing to inspect.\n")
  })
}

test "putting up eight nets beside a torn one leaves it on the round" with scenarios {
  new_nets = "N1 N2 N3 N4 N5 N6 N7 N8"
  old_rows = in_a_row("A") + in_a_row("B", 100) + in_a_row("C", 200)
  with_nets(old_rows + in_a_row(new_nets, 10), () => {
    torn_a: List<Text> = [
      "1. Check the mesh and gutter of A: about 60 L lost per foggy day",
      "   A is at 40% of usual since 2026-05-31",
    ]

    _ = add_rows([
      showing("A", 300, "05-01", "05-31"),
      showing("A", 120, "06-03", "07-30"),
      showing("B C", 300, "05-01", "07-30"),
      showing(new_nets, 0, "07-30", "07-30"),
    ])
    expect round_lines() == torn_a + ["Still learning: N1, N2, N3, N4, N5, N6, N7, N8"]

    _ = add_rows([
      showing("A", 120, "08-02", "08-29"),
      showing("B C {new_nets}", 300, "08-02", "08-29"),
    ])
    expect round_lines() == torn_a
  })
}

test "full tanks next door don't hide a tear" with scenarios {
  with_nets(in_a_row("A B C") + in_a_row("D E F", 30, tank: 400), () => {
    _ = add_rows([
      showing("A B C D E F", 300, "05-01", "05-31"),
      showing("A", 800, "06-03", "06-30"),
      showing("A", 320, "07-03", "08-29"),
      showing("B C", 800, "06-03", "08-29"),
      showing("D E F", 400, "06-03", "08-29"),
    ])
    expect round_lines() == [
      "1. Check the mesh and gutter of A: about 160 L lost per foggy day",
      "   A is at 40% of usual since 2026-06-30",
      "Overflowed, so empty more often: D every day, E every day, F every day",
    ]
  })
}

test "a round of one stop has the costliest case, and counts the rest" with scenarios {
  with_loma(() => {
    expect output_of("--history loma.json round --stops 1") == """
      Inspection round, from readings up to 2026-06-14
      1. Check the mesh and gutter of A: about 60 L lost per foggy day
         A is at 40% of usual since 2026-05-29
      Left for a later round: 1 smaller case

      """
  })
}
