// Tests of `fogwatch plan`.
import time
import server/scenarios { read_file, run_command, write_file }
import /src/main { add_rows, header, on, output_of, refusal, visits, with_nets }
import ./sites { with_monthly_site, with_site }

// C tears on 2026-06-25, and the tanks of A, B and C overflow. F is retired, and G is new.
fn with_small_tanks(scene: fn()) {
  nets: List<Text> = [
    "A,0,0,1000,,",
    "B,20,0,900,,",
    "C,40,0,600,,",
    "D,60,0,2500,,",
    "E,80,0,2500,,",
    "F,100,0,2500,,yes",
    "G,120,0,500,,",
  ]

  with_nets(nets, () => {
    var season = List.filled(1, [0; 6])
    season.grow_by(5, [400, 600, 400, 200, 400, 400])
    season.push([500, 750, 500, 250, 500, 500])
    season.grow_by(3, [400, 600, 200, 200, 400, 400])
    season.push([1000, 900, 600, 600, 1200, 1200])
    season.push([400, 600, 200, 200, 400, 400])
    season.push([800, 900, 400, 400, 800, 800])
    rows = visits("A B C D E F", on("2026-06-01"), 4, season)
    expect add_rows([rows.replace("07-19,A,800,,", "07-19,A,800,250,"), "2026-07-19,G,0,,\n"])
      == """
        Added 79 readings.

        Inspection round, from readings up to 2026-07-19
        1. Check the mesh and gutter of C: about 60 L lost per foggy day
           C is at 50% of usual since 2026-06-25
        Overflowed, so empty more often: B every 2 days
        Still learning: G

        """
    scene()
  })
}

const small_tanks_plan = """
  Emptying plan, from readings up to 2026-07-19
  Net  Tank  Wet day  Lasts  Empty by    Overflows  Spilled L
  B     900      338      2  2026-07-21          2       1200
  C     600      200      2  2026-07-21          1          0
  A    1000      200      4  2026-07-22          1        200
  E    2500      200     12  2026-07-31          0          0
  D    2500      100     14  2026-08-02          0          0
  Too small to last a week: B needs over 2366 L, C needs over 1400 L, A needs over 1400 L
  Too few readings to plan: G

  """

test "the plan says when to empty each tank, and saves nothing" with scenarios {
  with_small_tanks(() => {
    before = (read_file("fogwatch.json"), output_of("totals"))
    expect output_of("plan") == small_tanks_plan
    expect (read_file("fogwatch.json"), output_of("totals")) == before
  })
}

test "with nothing to go by, the plan has no table" with scenarios {
  with_site(() => {
    for command in ["plan", "plan 1900-01-01", "plan 9999-12-31"] {
      expect output_of(command) == "There are no readings yet.\n"
    }

    _ = output_of("add one.csv")
    expect output_of("plan") == """
      Emptying plan, from readings up to 2020-06-01
      Too few readings to plan: A, B, C

      """
    expect output_of("plan 2020-06-08") == """
      Emptying plan, from readings up to 2020-06-01
      Too few readings to plan: A, B, C
      Read all tanks on 2020-06-08

      """
  })
}

test "extra visits empty the tanks that won't last until the next reading" with scenarios {
  with_small_tanks(() => {
    expect output_of("plan 2026-07-26") == small_tanks_plan + """
      Empty on 2026-07-21: B, C, A
      Empty on 2026-07-23: B, C, A
      Empty on 2026-07-25: B, C
      Read all tanks on 2026-07-26

      """
    expect output_of("plan 2026-07-21") == small_tanks_plan + "Read all tanks on 2026-07-21\n"
  })
}

test "the next reading is 1 to 28 days after the latest" with scenarios {
  with_small_tanks(() => {
    for date in ["2026-07-20", "2026-08-16"] {
      expect output_of("plan {date}").ends_with("Read all tanks on {date}\n")
    }

    for date in ["1900-01-01", "2026-07-19", "2026-08-17", "9999-12-31"] {
      expect run_command("plan {date}")
        == refusal("{date} isn't 1 to 28 days after the latest reading, on 2026-07-19")
    }

    expect run_command("plan tomorrow").exit_code == 2
  })
}

test "the next reading may be in the future" with scenarios {
  with_site(() => {
    today = time.date(Clock.now())
    next = today.plus_days(28) else panic("the date is in range")
    write_file("today.csv", header + "{today},A,0,,\n")
    _ = output_of("add today.csv")
    expect output_of("plan {next}").ends_with("Read all tanks on {next}\n")
  })
}

test "the plan follows a dry spell, a relearned net and a larger tank" with scenarios {
  with_small_tanks(() => {
    dry_spell = [[258, 12, 8, 4], [8, 12, 8, 4], [8, 12, 8, 4]]
    expect add_rows([visits("A B C D", on("2026-07-23"), 4, dry_spell)]) == """
      Added 12 readings.

      Inspection round, from readings up to 2026-07-31
      1. Check the mesh and gutter of C: about 60 L lost per foggy day
         C is at 50% of usual since 2026-06-25
      Too little fog to judge: A, B, C, D
      Still learning: G

      """
    expect output_of("relearn D 2026-07-31")
      == "Its usual yield will be learned from readings after 2026-07-31.\n"
    write_file("tanks.csv", "net,x,y,tank\nB,20,0,2500\n")
    expect output_of("nets tanks.csv") == "Watching 6 nets.\n"
    expect output_of("plan 2026-08-09") == """
      Emptying plan, from readings up to 2026-07-31
      Net  Tank  Wet day  Lasts  Empty by    Overflows  Spilled L
      E    2500      200     12  2026-07-31          0          0
      C     600      125      4  2026-08-04          1          0
      A    1000      125      7  2026-08-07          1        200
      B    2500      188     13  2026-08-13          2       1200
      Too small to last a week: C needs over 875 L
      Too few readings to plan: D, G
      Empty on 2026-08-01: E, C, A
      Empty on 2026-08-05: C, A
      Read all tanks on 2026-08-09

      """
  })
}

test "a tank that was left full is planned by its other periods, if it has any" with scenarios {
  with_monthly_site(() => {
    _ = output_of("add autumn.csv")
    expect output_of("add spring.csv") == """
      Added 7 readings.

      Inspection round, from readings up to 2026-04-02
      Nothing to inspect.
      Not read in the last two weeks: A, B
      Overflowed, so empty more often: D, E every 2 days

      """
    expect output_of("plan") == """
      Emptying plan, from readings up to 2026-04-02
      Net  Tank  Wet day  Lasts  Empty by    Overflows  Spilled L
      B     600       34     14  2026-01-16          1          0
      A    1000       30     14  2026-01-17          0          0
      E     500      188      2  2026-04-04          2          0
      Too small to last a week: E needs over 1316 L
      Too few readings to plan: D

      """
  })
}
