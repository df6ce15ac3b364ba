// Tests of `fogwatch nets`.
import server/scenarios { write_file }
import /src/main { add_rows, in_a_row, output_of, showing, with_nets }
import ./sites { with_larger_tanks }

test "fitting larger tanks leaves nets on their pipe, and retired ones retired" with scenarios {
  with_larger_tanks(() => {
    expect output_of("cases") == """
      Suspect    Net  Since       Opened      Yield  Lost L  State
      mesh of C  C    2026-05-03  2026-05-15    52%    6720  open
      pipe alto  A    2026-08-23  2026-09-04    60%    1120  open
                 B    2026-08-23  2026-09-04    60%    1120  open

      """
  })
}

test "retiring three nets erases neither a closed case nor its repair's result" with scenarios {
  with_nets(in_a_row("A B C D"), () => {
    _ = add_rows([
      showing("A C", 300, "05-01", "08-29"),
      showing("B", 300, "05-01", "05-31"),
      showing("B", 120, "06-03", "06-30"),
      showing("B", 300, "07-03", "08-29"),
      showing("D", 60, "05-01", "07-30"),
      showing("D", 300, "08-02", "08-29"),
    ])
    _ = output_of("repair B 2026-06-30")
    write_file(
      "nets.csv",
      "net,x,y,tank,retired\nA,0,0,2000,yes\nB,10,0,2000,yes\nC,20,0,2000,yes\n",
    )
    expect output_of("nets nets.csv") == "Watching 1 net.\n"
    expect output_of("cases") == """
      Suspect    Net  Since       Opened      Yield  Lost L  State
      mesh of B  B    2026-05-31  2026-06-09    40%    1800  recovered 2026-07-06

      """
    expect output_of("repairs").lines()[1..]
      == ["2026-06-30  B         B    restored, at 100% of usual"]
  })
}
