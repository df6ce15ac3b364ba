// Tests of `fogwatch totals`.
import server/scenarios { read_file, write_file }
import /src/main { header, output_of }
import ./sites { with_monthly_site, with_site }

test "the totals by month split each period by its days" with scenarios {
  with_monthly_site(() => {
    expect output_of("totals --by-month") == "There are no readings yet.\n"
    expect output_of("add autumn.csv") == """
      Added 12 readings.

      Inspection round, from readings up to 2026-01-03
      Nothing to inspect.
      Not read in the last two weeks: D, E
      Still learning: A, B

      """
    expect output_of("totals --by-month") == """
      Month    Net     Liters
      2025-10  C           10
      2025-10  Total       10
      2025-11  A       650.25
      2025-11  B          500  or more
      2025-11  C          300
      2025-11  Total  1450.25  or more
      2025-12  A         1000
      2025-12  B          933  or more
      2025-12  C           20
      2025-12  Total     1953  or more
      2026-01  A           90
      2026-01  B           67
      2026-01  Total      157

      """
  })
}

test "the months are the same whichever sheet came first, and no total is saved" with scenarios {
  with_monthly_site(() => {
    for sheet in each(["autumn", "spring"], ["spring", "autumn"]) {
      _ = output_of("add {sheet}.csv")
    }

    before = read_file("fogwatch.json")
    expect output_of("totals --by-month") == """
      Month    Net     Liters
      2025-10  C           10
      2025-10  Total       10
      2025-11  A       500.25
      2025-11  B          500  or more
      2025-11  C          300
      2025-11  Total  1300.25  or more
      2025-12  A         1150
      2025-12  B          933  or more
      2025-12  C           20
      2025-12  Total     2103  or more
      2026-01  A           90
      2026-01  B           67
      2026-01  Total      157
      2026-03  D          500  or more
      2026-03  E          700  or more
      2026-03  Total     1200  or more
      2026-04  D            0  or more
      2026-04  E            0  or more
      2026-04  Total        0  or more

      """
    expect output_of("totals") == """
      Net    Readings   Liters
      A             6  1740.25
      B             5     1500  or more: 1 reading gave only a minimum
      C             2      330
      D             2      500  or more: 2 readings gave only a minimum
      E             4      700  or more: 2 readings gave only a minimum
      Total        19  4770.25  or more: 5 readings gave only a minimum

      """
    expect read_file("fogwatch.json") == before
  })
}

test "the months add up to the total, where rounding alone wouldn't" with scenarios {
  with_site(() => {
    write_file(
      "halves.csv",
      header + "2020-06-28,A,0,,\n2020-07-02,A,101,,\n2020-06-28,B,0,,\n2020-07-02,B,100.25,,\n",
    )
    _ = output_of("add halves.csv")
    expect output_of("totals").ends_with("Total         4  201.25\n")
    expect output_of("totals --by-month") == """
      Month    Net    Liters
      2020-06  A          51
      2020-06  B          50
      2020-06  Total     101
      2020-07  A          50
      2020-07  B       50.25
      2020-07  Total  100.25

      """
  })
}
