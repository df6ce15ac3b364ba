// Tests of `fogwatch repair` and `fogwatch repairs`.
import server/scenarios { run_command, write_file }
import /src/main {
  add_rows, in_a_row, on, output_of, refusal, round_lines, showing, visits, with_nets,
}
import ./sites { add_weeks, blocked, with_learned_site, with_site, with_tear_after_dry_start }

test "a pipe's repair is judged for each of its nets" with scenarios {
  with_learned_site(() => {
    _ = add_weeks(5, [blocked, blocked, blocked])
    _ = output_of("repair North 2020-07-20")
    _ = output_of("repair north 2020-07-20 --note flushed")
    _ = add_weeks(8, [[390, 150, 300], [390, 150, 300], [390, 150, 300]])
    expect output_of("repairs") == """
      Date        Repaired  Net  Result                            Note
      2020-07-20  north     A    restored, at 97% of usual         flushed
      2020-07-20  north     B    partly restored, at 75% of usual  flushed

      """
    _ = output_of("forget repair north 2020-07-20")
    expect output_of("repairs") == "No repair has been recorded.\n"
    expect run_command("repair south 2020-07-20") == refusal("there's no net or pipe called south")
    expect run_command("repair A 2200-07-20") == refusal("2200-07-20 is in the future")
  })
}

test "recording a repair again doesn't erase its note" with scenarios {
  with_site(() => {
    _ = output_of("repair A 2020-07-20 --note patched")
    _ = output_of("repair A 2020-07-20")
    expect output_of("repairs").ends_with("patched\n")
  })
}

test "a poor repair isn't restored by reading days, nor by a freak wet period" with scenarios {
  with_tear_after_dry_start(() => {
    expect output_of("repair B 2026-05-28")
      == "Recorded. After more readings, `fogwatch repairs` will say whether it worked.\n"

    write_file(
      "soon.csv",
      """
        date,net,liters
        2026-05-30,B,150
        2026-06-01,B,150
        2026-06-03,B,0
        2026-06-03,A,400
        2026-06-03,C,400
        2026-06-03,D,400
        """,
    )
    expect output_of("add soon.csv") == """
      Added 6 readings.

      Inspection round, from readings up to 2026-06-03
      Nothing to inspect.
      Repaired, and waiting for readings: B

      """

    poor = List.filled(3, [400, 300, 400, 400])
    expect add_rows([visits("A B C D", on("2026-06-07"), 4, poor)]) == """
      Added 12 readings.

      Inspection round, from readings up to 2026-06-15
      1. Check the mesh and gutter of B: about 22 L lost per foggy day
         B is still at 75% of usual after the repair of 2026-05-28

      """
    expect output_of("repairs") == """
      Date        Repaired  Net  Result                            Note
      2026-05-28  B         B    partly restored, at 75% of usual

      """
    expect add_rows([visits("A B C D", on("2026-06-19"), 4, [[4000, 3000, 4000, 4000]])]) == """
      Added 4 readings.

      Inspection round, from readings up to 2026-06-19
      1. Check the mesh and gutter of B: about 64 L lost per foggy day
         B is still at 75% of usual after the repair of 2026-05-28

      """
  })
}

test "a full repair is restored, though the other pipe once ran low" with scenarios {
  alto = "alto1 alto2 alto3 alto4"
  bajo = "bajo1 bajo2 bajo3 bajo4"
  with_nets(in_a_row(alto, pipe: "alto") + in_a_row(bajo, 40, pipe: "bajo"), () => {
    _ = add_rows([
      showing("alto1", 300, "05-01", "09-28"),
      showing("alto1", 120, "10-01", "10-28"),
      showing("alto1", 300, "10-31", "11-27"),
      showing("alto2 alto3 alto4", 300, "05-01", "11-27"),
      showing(bajo, 300, "05-01", "05-31"),
      showing(bajo, 225, "06-03", "08-29"),
      showing(bajo, 300, "09-01", "11-27"),
    ])
    _ = output_of("repair bajo 2026-08-29")
    _ = output_of("repair alto1 2026-10-28")
    expect round_lines() == ["Nothing to inspect."]
    expect output_of("repairs") == """
      Date        Repaired  Net    Result                      Note
      2026-08-29  bajo      bajo1  restored, at 100% of usual
      2026-08-29  bajo      bajo2  restored, at 100% of usual
      2026-08-29  bajo      bajo3  restored, at 100% of usual
      2026-08-29  bajo      bajo4  restored, at 100% of usual
      2026-10-28  alto1     alto1  restored, at 100% of usual

      """
  })
}
