// Tests of `fogwatch add`.
import server/scenarios {
  check_all_or_nothing, check_concurrent, read_file, run_command, write_file,
}
import /src/main { header, output_of, refusal }
import ./sites { with_loma, with_site }

test "overlapping sheets enter the totals once" with scenarios {
  with_site(() => {
    expect output_of("add one.csv").lines()[0] == "Added 2 readings."
    expect output_of("add two.csv one.csv").lines()[0]
      == "Added 1 reading, skipped 3 already recorded."
    expect output_of("totals") == """
      Net    Readings  Liters
      A             2   150.5
      B             1     500  or more: 1 reading gave only a minimum
      C             0       0
      Total         3   650.5  or more: 1 reading gave only a minimum

      """
  })
}

test "a reading can be corrected or forgotten" with scenarios {
  with_site(() => {
    _ = output_of("add one.csv")
    write_file("fix.csv", header + "2020-06-01,B,50,,\n")
    expect run_command("add fix.csv")
      == refusal("B already has another reading for 2020-06-01 (--replace corrects it)")
    expect output_of("add fix.csv --replace").lines()[0] == "Added 0 readings, corrected 1."
    expect output_of("forget reading A 2020-06-01") == "Removed.\n"
    expect run_command("forget reading A 2020-06-01") == refusal("A has no reading for 2020-06-01")
    expect output_of("totals").ends_with("Total         1      50\n")
  })
}

test "one bad row keeps every sheet out" with scenarios {
  with_site(() => {
    before = read_file("fogwatch.json")
    write_file("bad.csv", header + "2020-06-02,A,5,,\n2020-06-02,Z,5,,\n")
    expect run_command("add one.csv bad.csv") == refusal("bad.csv: line 3: there's no net called Z")
    write_file("bad.csv", header + "2020-06-02,A,501,,\n")
    expect run_command("add one.csv bad.csv")
      == refusal("A's reading for 2020-06-02 is more than its tank holds")
    expect run_command("add one.csv missing.csv").exit_code == 2
    expect read_file("fogwatch.json") == before
  })
}

test "two volunteers can add sheets at once" with scenarios {
  with_site(() => check_concurrent("add one.csv", each("add two.csv", "totals"), reads: ["totals"]))
}

test "whatever fails, a sheet is added whole or not at all" with scenarios {
  with_site(() => check_all_or_nothing("add one.csv", reads: ["totals"]))
}

test "a sheet with an unknown net is refused, and the net is named" with scenarios {
  with_loma(() => {
    before = read_file("loma.json")
    write_file("late.csv", "date,net,liters\n2026-06-18,A,160\n2026-06-18,Zorro,400\n")
    expect run_command("--history loma.json add late.csv")
      == refusal("late.csv: line 3: there's no net called Zorro")
    expect read_file("loma.json") == before
  })
}
