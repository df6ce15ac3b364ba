// These tests run the real main on a simulated machine.
import server/scenarios {
  CommandResult, check_all_or_nothing, check_concurrent, read_file, run_command, write_file,
}
import ./units { Day }

const header = "date,net,liters,left,overflow\n"

// Starts with the nets in these rows of net,x,y,tank,pipe,retired. They have no readings.
fn with_nets(rows: [Text], scene: fn()) {
  scenarios.run(main, autostart: false, () => {
    write_file("nets.csv", "net,x,y,tank,pipe,retired\n" + rows.join("\n"))
    in_use = rows.count(row => not row.ends_with(",yes"))
    expect output_of("nets nets.csv") == "Watching {in_use} nets.\n"
    scene()
  })
}

// Rows for nets that stand in a line, from `x` on.
fn in_a_row(
  names: Str,
  x: Int = 0,
  apart: Int = 10,
  tank: Int = 2000,
  pipe: Str = "",
) -> List<Text> {
  words = names.words().list()
  List.filled_by(words.size, at => "{words[at]},{x + apart * at},0,{tank},{pipe},")
}

// Starts with three nets that have no readings.
fn with_site(scene: fn()) {
  with_nets(in_a_row("A B", tank: 500, pipe: "north") + in_a_row("C", 20, tank: 500), () => {
    write_file("one.csv", header + "2020-06-01,A,100,40,\n2020-06-01,B,500,,\n")
    write_file("two.csv", header + "2020-06-01,A,100,40,\n2020-06-04,A,90.5,,\n")
    scene()
  })
}

fn output_of(command: Str) -> Text {
  ran = run_command(command)
  expect (ran.exit_code, ran.stderr) == (0, "")
  ran.stdout
}

fn refusal(reason: Str) -> CommandResult {
  CommandResult { exit_code: 1, stderr: "fogwatch: {reason}\n" }
}

fn on(date: Str) -> Day { Date.parse(date)?.day_number() else panic("it's a date") }

// Rows for visits that are `gap` days apart. Each visit has what the named nets showed.
fn visits<n>(names: Str, first: Day, gap: Int, found: [[Int; n]]) -> Text {
  nets = names.words().list()
  var rows = ""
  for at, visit in found {
    date = Date.from_day_number(first + gap * at)
    for net, liters in visit { rows.add("{date},{nets[net]},{liters},,\n") }
  }

  rows
}

// Rows in which each of these nets shows the same, every third day between two dates of 2026.
fn showing(names: Str, liters: Int, from: Str, to: Str) -> Text {
  first = on("2026-{from}")
  found = List.filled((on("2026-{to}") - first) / 3 + 1, [liters; 1])
  names.words().map(name => visits(name, first, 3, found)).join("")
}

// Adds these rows as one sheet, and returns what that prints.
fn add_rows(rows: [Text]) -> Text {
  write_file("rows.csv", header + rows.join(""))
  output_of("add rows.csv")
}

test "overlapping sheets enter the totals once" with scenarios {
  with_site(() => {
    expect output_of("add one.csv").lines()[0] == "Added 2 readings."
    expect output_of("add two.csv one.csv").lines()[0]
      == "Added 1 reading, skipped 3 already recorded."
    expect output_of("totals") == """
      Net    Readings  Liters
      A             2   150.5
      B             1     500  or more: 1 reading gave only a minimum
      C             0       0
      Total         3   650.5  or more: 1 reading gave only a minimum

      """
  })
}

test "a reading can be corrected or forgotten" with scenarios {
  with_site(() => {
    _ = output_of("add one.csv")
    write_file("fix.csv", header + "2020-06-01,B,50,,\n")
    expect run_command("add fix.csv")
      == refusal("B already has another reading for 2020-06-01 (--replace corrects it)")
    expect output_of("add fix.csv --replace").lines()[0] == "Added 0 readings, corrected 1."
    expect output_of("forget reading A 2020-06-01") == "Removed.\n"
    expect run_command("forget reading A 2020-06-01") == refusal("A has no reading for 2020-06-01")
    expect output_of("totals").ends_with("Total         1      50\n")
  })
}

test "one bad row keeps every sheet out" with scenarios {
  with_site(() => {
    before = read_file("fogwatch.json")
    write_file("bad.csv", header + "2020-06-02,A,5,,\n2020-06-02,Z,5,,\n")
    expect run_command("add one.csv bad.csv") == refusal("bad.csv: line 3: there's no net called Z")
    write_file("bad.csv", header + "2020-06-02,A,501,,\n")
    expect run_command("add one.csv bad.csv")
      == refusal("A's reading for 2020-06-02 is more than its tank holds")
    expect run_command("add one.csv missing.csv").exit_code == 2
    expect read_file("fogwatch.json") == before
  })
}

test "a missing or damaged history isn't taken for an empty one" with scenarios {
  with_site(() => {
    expect run_command("--history other.json {each("totals", "add one.csv")}")
      == refusal("there's no history yet: start one with `fogwatch nets FILE`")
    write_file("fogwatch.json", "[")
    expect run_command("nets nets.csv").stderr.starts_with("fogwatch: the history can't be read")
    expect read_file("fogwatch.json") == "["
  })
}

test "two volunteers can add sheets at once" with scenarios {
  with_site(() => check_concurrent("add one.csv", each("add two.csv", "totals"), reads: ["totals"]))
}

test "whatever fails, a sheet is added whole or not at all" with scenarios {
  with_site(() => check_all_or_nothing("add one.csv", reads: ["totals"]))
}

// Each week is what A, B and C caught by a Monday, counting from week 0 on 2020-06-01.
fn add_weeks(first_week: Int, weeks: [[Int; 3]]) -> Text {
  add_rows([visits("A B C", on("2020-06-01") + 7 * first_week, 7, weeks)])
}

const sound = [400, 200, 300]
const torn = [160, 200, 300]
const blocked = [100, 40, 300]
const dry = [0, 3, 8]

// Starts with five weeks of sound readings, the last on 2020-06-29.
fn with_learned_site(scene: fn()) {
  with_site(() => {
    _ = add_weeks(0, [sound, sound, sound, sound, sound])
    scene()
  })
}

test "a tear is followed through a dry week and an overflow" with scenarios {
  with_learned_site(() => {
    _ = add_weeks(5, [torn, dry, [500, 450, 490], torn])
    expect output_of("cases") == "No case has been opened.\n"
    _ = add_weeks(9, [torn])
    expect output_of("cases") == """
      Suspect    Net  Since       Opened      Yield  Lost L  State
      mesh of A  A    2020-06-29  2020-08-03    40%     720  open

      """
    expect output_of("show a").lines()[4..9] == [
      "2020-06-22  2020-06-29     400                   still learning",
      "2020-06-29  2020-07-06     160       400    40%  short",
      "2020-07-06  2020-07-13       0        11         too little fog to tell",
      "2020-07-13  2020-07-20   >=500       653         only a minimum is known",
      "2020-07-20  2020-07-27     160       400    40%  short",
    ]
    expect run_command("show Z") == refusal("there's no net called Z")
  })
}

test "a pipe's case lists its nets, and closes when they recover" with scenarios {
  with_learned_site(() => {
    _ = add_weeks(5, [blocked, blocked, blocked, sound, sound])
    expect output_of("cases") == """
      Suspect     Net  Since       Opened      Yield  Lost L  State
      pipe north  A    2020-06-29  2020-07-20    25%     900  recovered 2020-08-03
                  B    2020-06-29  2020-07-20    20%     480  recovered 2020-08-03

      """
  })
}

test "a pipe's repair is judged for each of its nets" with scenarios {
  with_learned_site(() => {
    _ = add_weeks(5, [blocked, blocked, blocked])
    _ = output_of("repair North 2020-07-20")
    _ = output_of("repair north 2020-07-20 --note flushed")
    _ = add_weeks(8, [[390, 150, 300], [390, 150, 300], [390, 150, 300]])
    expect output_of("repairs") == """
      Date        Repaired  Net  Result                            Note
      2020-07-20  north     A    restored, at 97% of usual         flushed
      2020-07-20  north     B    partly restored, at 75% of usual  flushed

      """
    _ = output_of("forget repair north 2020-07-20")
    expect output_of("repairs") == "No repair has been recorded.\n"
    expect run_command("repair south 2020-07-20") == refusal("there's no net or pipe called south")
    expect run_command("repair A 2200-07-20") == refusal("2200-07-20 is in the future")
  })
}

test "recording a repair again doesn't erase its note" with scenarios {
  with_site(() => {
    _ = output_of("repair A 2020-07-20 --note patched")
    _ = output_of("repair A 2020-07-20")
    expect output_of("repairs").ends_with("patched\n")
  })
}

// The lines of the round, below its title.
fn round_lines(options: Str = "") -> List<Text> {
  output = output_of("round {options}")
  output.lines()[1..].map(line => copy line)
}

test "the round follows a pipe case until its last net is mended" with scenarios {
  with_learned_site(() => {
    expect add_weeks(5, [blocked, blocked, blocked]) == """
      Added 9 readings.

      Inspection round, from readings up to 2020-07-20
      1. Check pipe north, and then its nets: about 66 L lost per foggy day
         A is at 25% of usual since 2020-06-29
         B is at 20% of usual since 2020-06-29
      No neighbor to compare with: C

      """

    _ = output_of("repair north 2020-07-20")
    expect round_lines() == [
      "Nothing to inspect.",
      "Repaired, and waiting for readings: A, B",
      "No neighbor to compare with: C",
    ]

    _ = add_weeks(8, [torn, torn, torn])
    expect round_lines() == [
      "1. Check the mesh and gutter of A: about 34 L lost per foggy day",
      "   A is still at 40% of usual after the repair of 2020-07-20",
    ]

    _ = output_of("repair A 2020-08-10")
    _ = add_weeks(11, [sound, sound])
    expect round_lines() == ["Nothing to inspect."]
  })
}

test "the round is kept short, and leaves out retired nets" with scenarios {
  with_learned_site(() => {
    _ = add_weeks(5, [torn, torn, torn, blocked, blocked, blocked])
    expect round_lines("--stops 1")[2] == "Left for a later round: 1 smaller case"
    write_file("nets.csv", "net,x,y,tank,pipe,retired\nA,0,0,500,north,yes\n")
    expect output_of("nets nets.csv") == "Watching 2 nets.\n"
    expect round_lines("--stops 1") == [
      "1. Check the mesh and gutter of B: about 23 L lost per foggy day",
      "   B is at 20% of usual since 2020-07-20",
      "No neighbor to compare with: C",
    ]
  })
}

test "the round says which nets it can't vouch for" with scenarios {
  with_site(() => {
    expect output_of("round") == "There are no readings yet.\n"
    _ = output_of("add one.csv")
    expect round_lines() == [
      "Nothing to inspect.",
      "Not read in the last two weeks: C",
      "Overflowed, so empty more often: B",
      "Still learning: A",
    ]
  })
}

test "the round says how often to empty a tank that overflowed" with scenarios {
  with_site(() => {
    write_file(
      "full.csv",
      header
        + "2020-06-01,A,0,,\n2020-06-08,A,500,,\n2020-06-06,B,0,,\n2020-06-08,B,400,,yes\n"
        + "2020-06-08,C,500,,\n",
    )
    _ = output_of("add full.csv")
    expect round_lines()[1..] == ["Overflowed, so empty more often: A every 4 days, B every day, C"]
  })
}

test "the round names a tank whose level keeps falling" with scenarios {
  with_learned_site(() => {
    _ = add_weeks(5, [sound, sound, sound])
    write_file(
      "a.csv",
      header + "2020-07-06,A,400,400,\n2020-07-13,A,399,399,\n2020-07-20,A,398,398,\n",
    )
    _ = output_of("add --replace a.csv")
    expect round_lines()
      == ["Nothing to inspect.", "Less water than was left, so check the tank and net: A"]
  })
}

test "clear weather isn't a tear" with scenarios {
  with_learned_site(() => {
    _ = add_weeks(5, [dry, dry, dry, dry])
    expect round_lines() == ["Nothing to inspect.", "Too little fog to judge: A, B, C"]
    _ = add_weeks(9, [torn])
    expect round_lines()[1..] == ["Short, but not yet for long enough to open a case: A"]

    // A reading that's ahead of the neighbors' doesn't hide that.
    write_file("ahead.csv", header + "2020-08-05,A,40,,\n")
    expect output_of("add ahead.csv").ends_with("to open a case: A\n")
  })
}

test "relearning closes a case, but doesn't pass for a repair" with scenarios {
  with_learned_site(() => {
    _ = add_weeks(5, [torn, torn, torn])
    _ = output_of("repair A 2020-07-21")
    _ = output_of("relearn A 2020-07-22")
    expect output_of("cases").ends_with("relearned 2020-07-22\n")
    _ = add_weeks(8, List.filled(8, torn))
    expect round_lines() == ["Nothing to inspect."]
    expect output_of("repairs").contains("unknown: usual yield not learned yet")
    _ = output_of("forget relearn A 2020-07-22")
    expect output_of("cases").ends_with("open\n")
  })
}

// Starts with four equal nets, whose history begins in the dry season. B has since torn.
fn with_tear_after_dry_start(scene: fn()) {
  with_nets(in_a_row("A B C D", apart: 20, tank: 5000), () => {
    start = List.filled(1, [0; 4]) + List.filled(6, [16, 8, 8, 8]) + List.filled(12, [400; 4])
    expect add_rows([visits("A B C D", on("2026-03-01"), 4, start)]) == """
      Added 76 readings.

      Inspection round, from readings up to 2026-05-12
      Nothing to inspect.

      """

    tear = List.filled(4, [400, 160, 400, 400])
    expect add_rows([visits("A B C D", on("2026-05-16"), 4, tear)]) == """
      Added 16 readings.

      Inspection round, from readings up to 2026-05-28
      1. Check the mesh and gutter of B: about 60 L lost per foggy day
         B is at 40% of usual since 2026-05-12

      """
    scene()
  })
}

test "a dry start condemns no net, and a later tear is found" with scenarios {
  with_tear_after_dry_start(() => {
    expect output_of("cases").lines()[1..]
      == ["mesh of B  B    2026-05-12  2026-05-24    40%     960  open"]
  })
}

test "a net that's read more often than the others gets no case from the first fog" with scenarios {
  with_site(() => {
    _ = add_weeks(0, List.filled(7, [28, 14, 14]))
    for week in 7..14 {
      thursday = on("2020-06-01") + 7 * week - 4
      expect add_rows([visits("A", thursday, 7, [[150]])]).contains("Nothing to inspect.")
      expect add_weeks(week, [[200, 350, 350]]).contains("Nothing to inspect.")
    }

    expect round_lines() == ["Nothing to inspect."]
  })
}

test "a poor repair isn't restored by reading days, nor by a freak wet period" with scenarios {
  with_tear_after_dry_start(() => {
    expect output_of("repair B 2026-05-28")
      == "Recorded. After more readings, `fogwatch repairs` will say whether it worked.\n"

    write_file(
      "soon.csv",
      """
        date,net,liters
        2026-05-30,B,150
        2026-06-01,B,150
        2026-06-03,B,0
        2026-06-03,A,400
        2026-06-03,C,400
        2026-06-03,D,400
        """,
    )
    expect output_of("add soon.csv") == """
      Added 6 readings.

      Inspection round, from readings up to 2026-06-03
      Nothing to inspect.
      Repaired, and waiting for readings: B

      """

    poor = List.filled(3, [400, 300, 400, 400])
    expect add_rows([visits("A B C D", on("2026-06-07"), 4, poor)]) == """
      Added 12 readings.

      Inspection round, from readings up to 2026-06-15
      1. Check the mesh and gutter of B: about 22 L lost per foggy day
         B is still at 75% of usual after the repair of 2026-05-28

      """
    expect output_of("repairs") == """
      Date        Repaired  Net  Result                            Note
      2026-05-28  B         B    partly restored, at 75% of usual

      """
    expect add_rows([visits("A B C D", on("2026-06-19"), 4, [[4000, 3000, 4000, 4000]])]) == """
      Added 4 readings.

      Inspection round, from readings up to 2026-06-19
      1. Check the mesh and gutter of B: about 64 L lost per foggy day
         B is still at 75% of usual after the repair of 2026-05-28

      """
  })
}

// A and B share a pipe, and G is retired. Those three get larger tanks. C is then at 65% for
// months, and in the last four weeks it catches nothing, while the pipe leaks.
fn with_larger_tanks(scene: fn()) {
  on_pipe = in_a_row("A B", apart: 20, tank: 1000, pipe: "alto")
  others = in_a_row("C D E F", 40, apart: 20, tank: 1000) + ["G,120,0,1000,,yes"]
  with_nets(on_pipe + others, () => {
    write_file("tanks.csv", "net,x,y,tank\nA,0,0,2500\nB,20,0,2500\nG,120,0,2500\n")
    expect output_of("nets tanks.csv") == "Watching 6 nets.\n"

    season = List.filled(1, [0; 6])
      + List.filled(8, [400; 6])
      + List.filled(28, [400, 400, 260, 400, 400, 400])
      + List.filled(7, [240, 240, 0, 400, 400, 400])
    expect add_rows([visits("A B C D E F", on("2026-04-01"), 4, season)])
      .starts_with("Added 264 readings.\n")
    scene()
  })
}

test "fitting larger tanks leaves nets on their pipe, and retired ones retired" with scenarios {
  with_larger_tanks(() => {
    expect output_of("cases") == """
      Suspect    Net  Since       Opened      Yield  Lost L  State
      mesh of C  C    2026-05-03  2026-05-15    52%    6720  open
      pipe alto  A    2026-08-23  2026-09-04    60%    1120  open
                 B    2026-08-23  2026-09-04    60%    1120  open

      """
  })
}

test "a net that has lately given out is the costliest case" with scenarios {
  with_larger_tanks(() => {
    expect output_of("round") == """
      Inspection round, from readings up to 2026-09-20
      1. Check the mesh and gutter of C: about 100 L lost per foggy day
         C is at 52% of usual since 2026-05-03, and lately at 0%
      2. Check pipe alto, and then its nets: about 80 L lost per foggy day
         A is at 60% of usual since 2026-08-23
         B is at 60% of usual since 2026-08-23

      """
  })
}

// A month of fog is followed by six with none. Then the fog rises steadily, with B at 20%.
fn with_rising_fog(scene: fn()) {
  with_nets(in_a_row("A B C D", apart: 20, tank: 2500), () => {
    var year = List.filled(1, [0; 4]) + List.filled(8, [400; 4]) + List.filled(45, [0; 4])
    for fog in 410..=510 by 10 { year.push([fog, fog / 5, fog, fog]) }
    expect add_rows([visits("A B C D", on("2025-10-01"), 4, year)])
      .starts_with("Added 260 readings.\n")
    scene()
  })
}

test "rising fog holds back a case for only four weeks" with scenarios {
  with_rising_fog(() => {
    expect output_of("round") == """
      Inspection round, from readings up to 2026-06-14
      1. Check the mesh and gutter of B: about 96 L lost per foggy day
         B is at 20% of usual since 2026-05-01

      """

    // It would otherwise have opened on 2026-05-13.
    expect output_of("cases").lines()[1..]
      == ["mesh of B  B    2026-05-01  2026-06-10    20%    4048  open"]
  })
}

// This is the cost of waiting only four weeks for new fog. The nets are sound and equal, but A
// catches more of a trickle.
test "slowly rising fog can give a sound net a case, until it shows the dry start" with scenarios {
  with_site(() => {
    var rows = List.filled(7, [80, 40, 40]) + List.filled(45, [0; 3])
    for fog in 100..=160 by 5 { rows.push([fog; 3]) }
    _ = add_rows([visits("A B C", on("2025-10-01"), 4, rows)])
    expect output_of("cases").lines()[1..]
      == ["mesh of A  A    2026-04-23  2026-06-02    50%    1690  open"]

    _ = add_rows([visits("A B C", on("2026-06-18"), 4, [[165; 3], [170; 3], [175; 3]])])
    expect output_of("cases") == "No case has been opened.\n"
  })
}

test "after one wet first period, the round says which nets to relearn" with scenarios {
  with_rising_fog(() => {
    write_file("wet.csv", header + visits("A B C D", on("2025-10-05"), 4, [[1600; 4]]))
    expect output_of("add --replace wet.csv") == """
      Added 0 readings, corrected 4.

      Inspection round, from readings up to 2026-06-14
      Nothing to inspect.
      Catching too little to learn. If the fog and net are as usual, relearn: A 2025-10-05, B 2025-10-05, C 2025-10-05, D 2025-10-05

      """

    for net in ["A", "B", "C", "D"] { _ = output_of("relearn {net} 2025-10-05") }
    expect round_lines()[1..] == ["   B is at 20% of usual since 2026-05-01"]
  })
}

// A catches just under a third of its first week, B under a liter a day but over a third, and C
// has never had fog.
test "only a net that's under a third of an ordinary catch is told to relearn" with scenarios {
  with_site(() => {
    _ = add_weeks(0, List.filled(2, [420, 14, 6]) + List.filled(4, [139, 5, 0]))
    expect round_lines()[1..] == [
      "Catching too little to learn. If the fog and net are as usual, relearn: A 2020-06-08",
      "Still learning: B, C",
    ]

    _ = output_of("relearn A {each("2020-06-08", "2020-07-06")}")
    expect round_lines()[1..] == ["Still learning: A, B, C"]
  })
}

// In steady fog, A is read every `gap` days, and B daily, from 2026-06-01.
fn add_stoppages(gap: Int, a: [Int], b: [Int]) -> Text {
  start = on("2026-06-01")
  add_rows([
    visits("A B", start, 1, [[0, 0]]),
    visits("A", start + gap, gap, a.map(liters => [liters; 1])),
    visits("B", start + 1, 1, b.map(liters => [liters; 1])),
  ])
}

test "stoppages that are only certain over several readings teach nothing" with scenarios {
  with_nets(in_a_row("A B", apart: 20, tank: 2500), () => {
    a = List.filled(30, 400) + List.filled(4, 360)
    b = List.filled_by(136, day => if 20 <= day < 116 and (day - 20) % 8 < 5 { 0 } else { 100 })
    expect add_stoppages(4, a, b) == """
      Added 172 readings.

      Inspection round, from readings up to 2026-10-15
      Nothing to inspect.

      """
  })
}

test "stoppages that are only certain along with the days before them teach nothing"
    with scenarios {
  with_nets(in_a_row("A B", apart: 20, tank: 2500), () => {
    offset = each(0..12)
    b = List.filled_by(204, day => {
      if 48 <= day < 156 and (day + offset) % 12 < 5 { 0 } else { 100 }
    })

    expect add_stoppages(12, List.filled(17, 1200), b).ends_with("Nothing to inspect.\n")
  })
}

// C tears on 2026-06-25, and the tanks of A, B and C overflow. F is retired, and G is new.
fn with_small_tanks(scene: fn()) {
  nets: List<Text> = [
    "A,0,0,1000,,",
    "B,20,0,900,,",
    "C,40,0,600,,",
    "D,60,0,2500,,",
    "E,80,0,2500,,",
    "F,100,0,2500,,yes",
    "G,120,0,500,,",
  ]

  with_nets(nets, () => {
    var season = List.filled(1, [0; 6])
    season.grow_by(5, [400, 600, 400, 200, 400, 400])
    season.push([500, 750, 500, 250, 500, 500])
    season.grow_by(3, [400, 600, 200, 200, 400, 400])
    season.push([1000, 900, 600, 600, 1200, 1200])
    season.push([400, 600, 200, 200, 400, 400])
    season.push([800, 900, 400, 400, 800, 800])
    rows = visits("A B C D E F", on("2026-06-01"), 4, season)
    expect add_rows([rows.replace("07-19,A,800,,", "07-19,A,800,250,"), "2026-07-19,G,0,,\n"])
      == """
        Added 79 readings.

        Inspection round, from readings up to 2026-07-19
        1. Check the mesh and gutter of C: about 60 L lost per foggy day
           C is at 50% of usual since 2026-06-25
        Overflowed, so empty more often: B every 2 days
        Still learning: G

        """
    scene()
  })
}

const small_tanks_plan = """
  Emptying plan, from readings up to 2026-07-19
  Net  Tank  Wet day  Lasts  Empty by    Overflows  Spilled L
  B     900      338      2  2026-07-21          2       1200
  C     600      200      2  2026-07-21          1          0
  A    1000      200      4  2026-07-22          1        200
  E    2500      200     12  2026-07-31          0          0
  D    2500      100     14  2026-08-02          0          0
  Too small to last a week: B needs over 2366 L, C needs over 1400 L, A needs over 1400 L
  Too few readings to plan: G

  """

test "the plan says when to empty each tank, and saves nothing" with scenarios {
  with_small_tanks(() => {
    before = (read_file("fogwatch.json"), output_of("totals"))
    expect output_of("plan") == small_tanks_plan
    expect (read_file("fogwatch.json"), output_of("totals")) == before
  })
}

test "with nothing to go by, the plan has no table" with scenarios {
  with_site(() => {
    for command in ["plan", "plan 1900-01-01", "plan 9999-12-31"] {
      expect output_of(command) == "There are no readings yet.\n"
    }

    _ = output_of("add one.csv")
    expect output_of("plan") == """
      Emptying plan, from readings up to 2020-06-01
      Too few readings to plan: A, B, C

      """
    expect output_of("plan 2020-06-08") == """
      Emptying plan, from readings up to 2020-06-01
      Too few readings to plan: A, B, C
      Read all tanks on 2020-06-08

      """
  })
}

test "extra visits empty the tanks that won't last until the next reading" with scenarios {
  with_small_tanks(() => {
    expect output_of("plan 2026-07-26") == small_tanks_plan + """
      Empty on 2026-07-21: B, C, A
      Empty on 2026-07-23: B, C, A
      Empty on 2026-07-25: B, C
      Read all tanks on 2026-07-26

      """
    expect output_of("plan 2026-07-21") == small_tanks_plan + "Read all tanks on 2026-07-21\n"
  })
}

test "the next reading is 1 to 28 days after the latest" with scenarios {
  with_small_tanks(() => {
    for date in ["2026-07-20", "2026-08-16"] {
      expect output_of("plan {date}").ends_with("Read all tanks on {date}\n")
    }

    for date in ["1900-01-01", "2026-07-19", "2026-08-17", "9999-12-31"] {
      expect run_command("plan {date}")
        == refusal("{date} isn't 1 to 28 days after the latest reading, on 2026-07-19")
    }

    expect run_command("plan tomorrow").exit_code == 2
  })
}

test "the plan follows a dry spell, a relearned net and a larger tank" with scenarios {
  with_small_tanks(() => {
    dry_spell = [[258, 12, 8, 4], [8, 12, 8, 4], [8, 12, 8, 4]]
    expect add_rows([visits("A B C D", on("2026-07-23"), 4, dry_spell)]) == """
      Added 12 readings.

      Inspection round, from readings up to 2026-07-31
      1. Check the mesh and gutter of C: about 60 L lost per foggy day
         C is at 50% of usual since 2026-06-25
      Too little fog to judge: A, B, C, D
      Still learning: G

      """
    expect output_of("relearn D 2026-07-31")
      == "Its usual yield will be learned from readings after 2026-07-31.\n"
    write_file("tanks.csv", "net,x,y,tank\nB,20,0,2500\n")
    expect output_of("nets tanks.csv") == "Watching 6 nets.\n"
    expect output_of("plan 2026-08-09") == """
      Emptying plan, from readings up to 2026-07-31
      Net  Tank  Wet day  Lasts  Empty by    Overflows  Spilled L
      E    2500      200     12  2026-07-31          0          0
      C     600      125      4  2026-08-04          1          0
      A    1000      125      7  2026-08-07          1        200
      B    2500      188     13  2026-08-13          2       1200
      Too small to last a week: C needs over 875 L
      Too few readings to plan: D, G
      Empty on 2026-08-01: E, C, A
      Empty on 2026-08-05: C, A
      Read all tanks on 2026-08-09

      """
  })
}

test "the next reading may be in the future" with scenarios {
  with_site(() => {
    today = time.date(Clock.now())
    next = today.plus_days(28) else panic("the date is in range")
    write_file("today.csv", header + "{today},A,0,,\n")
    _ = output_of("add today.csv")
    expect output_of("plan {next}").ends_with("Read all tanks on {next}\n")
  })
}

const autumn_sheet = """
  date,net,liters,left
  2025-10-30,C,0,
  2025-11-20,A,50,
  2025-11-20,B,0,
  2025-11-28,A,400.25,100
  2025-11-29,B,300,
  2025-12-02,B,600,
  2025-12-02,C,330,
  2025-12-03,A,600,
  2025-12-30,B,500,
  2025-12-31,A,700,
  2026-01-02,B,100,
  2026-01-03,A,90,

  """

// It has a late reading for A. D and E are then left full, and overflow.
const spring_sheet = """
  date,net,liters,left
  2025-11-30,A,150,150
  2026-03-20,E,0,
  2026-03-24,E,200,
  2026-03-28,D,500,500
  2026-03-28,E,500,500
  2026-04-02,D,500,
  2026-04-02,E,500,

  """

// Starts with five nets that have no readings. C is retired.
fn with_monthly_site(scene: fn()) {
  nets: List<Text> = ["A,0,0,1000,,", "B,20,0,600,,", "C,40,0,1000,,yes"]
  with_nets(nets + in_a_row("D E", 60, apart: 20, tank: 500), () => {
    write_file("autumn.csv", autumn_sheet)
    write_file("spring.csv", spring_sheet)
    scene()
  })
}

test "the totals by month split each period by its days" with scenarios {
  with_monthly_site(() => {
    expect output_of("totals --by-month") == "There are no readings yet.\n"
    expect output_of("add autumn.csv") == """
      Added 12 readings.

      Inspection round, from readings up to 2026-01-03
      Nothing to inspect.
      Not read in the last two weeks: D, E
      Still learning: A, B

      """
    expect output_of("totals --by-month") == """
      Month    Net     Liters
      2025-10  C           10
      2025-10  Total       10
      2025-11  A       650.25
      2025-11  B          500  or more
      2025-11  C          300
      2025-11  Total  1450.25  or more
      2025-12  A         1000
      2025-12  B          933  or more
      2025-12  C           20
      2025-12  Total     1953  or more
      2026-01  A           90
      2026-01  B           67
      2026-01  Total      157

      """
  })
}

test "the months are the same whichever sheet came first, and no total is saved" with scenarios {
  with_monthly_site(() => {
    for sheet in each(["autumn", "spring"], ["spring", "autumn"]) {
      _ = output_of("add {sheet}.csv")
    }

    before = read_file("fogwatch.json")
    expect output_of("totals --by-month") == """
      Month    Net     Liters
      2025-10  C           10
      2025-10  Total       10
      2025-11  A       500.25
      2025-11  B          500  or more
      2025-11  C          300
      2025-11  Total  1300.25  or more
      2025-12  A         1150
      2025-12  B          933  or more
      2025-12  C           20
      2025-12  Total     2103  or more
      2026-01  A           90
      2026-01  B           67
      2026-01  Total      157
      2026-03  D          500  or more
      2026-03  E          700  or more
      2026-03  Total     1200  or more
      2026-04  D            0  or more
      2026-04  E            0  or more
      2026-04  Total        0  or more

      """
    expect output_of("totals") == """
      Net    Readings   Liters
      A             6  1740.25
      B             5     1500  or more: 1 reading gave only a minimum
      C             2      330
      D             2      500  or more: 2 readings gave only a minimum
      E             4      700  or more: 2 readings gave only a minimum
      Total        19  4770.25  or more: 5 readings gave only a minimum

      """
    expect read_file("fogwatch.json") == before
  })
}

test "a tank that was left full is planned by its other periods, if it has any" with scenarios {
  with_monthly_site(() => {
    _ = output_of("add autumn.csv")
    expect output_of("add spring.csv") == """
      Added 7 readings.

      Inspection round, from readings up to 2026-04-02
      Nothing to inspect.
      Not read in the last two weeks: A, B
      Overflowed, so empty more often: D, E every 2 days

      """
    expect output_of("plan") == """
      Emptying plan, from readings up to 2026-04-02
      Net  Tank  Wet day  Lasts  Empty by    Overflows  Spilled L
      B     600       34     14  2026-01-16          1          0
      A    1000       30     14  2026-01-17          0          0
      E     500      188      2  2026-04-04          2          0
      Too small to last a week: E needs over 1316 L
      Too few readings to plan: D

      """
  })
}

test "the months add up to the total, where rounding alone wouldn't" with scenarios {
  with_site(() => {
    write_file(
      "halves.csv",
      header + "2020-06-28,A,0,,\n2020-07-02,A,101,,\n2020-06-28,B,0,,\n2020-07-02,B,100.25,,\n",
    )
    _ = output_of("add halves.csv")
    expect output_of("totals").ends_with("Total         4  201.25\n")
    expect output_of("totals --by-month") == """
      Month    Net    Liters
      2020-06  A          51
      2020-06  B          50
      2020-06  Total     101
      2020-07  A          50
      2020-07  B       50.25
      2020-07  Total  100.25

      """
  })
}

test "putting up eight nets beside a torn one leaves it on the round" with scenarios {
  new_nets = "N1 N2 N3 N4 N5 N6 N7 N8"
  old_rows = in_a_row("A") + in_a_row("B", 100) + in_a_row("C", 200)
  with_nets(old_rows + in_a_row(new_nets, 10), () => {
    torn_a: List<Text> = [
      "1. Check the mesh and gutter of A: about 60 L lost per foggy day",
      "   A is at 40% of usual since 2026-05-31",
    ]

    _ = add_rows([
      showing("A", 300, "05-01", "05-31"),
      showing("A", 120, "06-03", "07-30"),
      showing("B C", 300, "05-01", "07-30"),
      showing(new_nets, 0, "07-30", "07-30"),
    ])
    expect round_lines() == torn_a + ["Still learning: N1, N2, N3, N4, N5, N6, N7, N8"]

    _ = add_rows([
      showing("A", 120, "08-02", "08-29"),
      showing("B C {new_nets}", 300, "08-02", "08-29"),
    ])
    expect round_lines() == torn_a
  })
}

test "full tanks next door don't hide a tear" with scenarios {
  with_nets(in_a_row("A B C") + in_a_row("D E F", 30, tank: 400), () => {
    _ = add_rows([
      showing("A B C D E F", 300, "05-01", "05-31"),
      showing("A", 800, "06-03", "06-30"),
      showing("A", 320, "07-03", "08-29"),
      showing("B C", 800, "06-03", "08-29"),
      showing("D E F", 400, "06-03", "08-29"),
    ])
    expect round_lines() == [
      "1. Check the mesh and gutter of A: about 160 L lost per foggy day",
      "   A is at 40% of usual since 2026-06-30",
      "Overflowed, so empty more often: D every day, E every day, F every day",
    ]
  })
}

test "a full repair is restored, though the other pipe once ran low" with scenarios {
  alto = "alto1 alto2 alto3 alto4"
  bajo = "bajo1 bajo2 bajo3 bajo4"
  with_nets(in_a_row(alto, pipe: "alto") + in_a_row(bajo, 40, pipe: "bajo"), () => {
    _ = add_rows([
      showing("alto1", 300, "05-01", "09-28"),
      showing("alto1", 120, "10-01", "10-28"),
      showing("alto1", 300, "10-31", "11-27"),
      showing("alto2 alto3 alto4", 300, "05-01", "11-27"),
      showing(bajo, 300, "05-01", "05-31"),
      showing(bajo, 225, "06-03", "08-29"),
      showing(bajo, 300, "09-01", "11-27"),
    ])
    _ = output_of("repair bajo 2026-08-29")
    _ = output_of("repair alto1 2026-10-28")
    expect round_lines() == ["Nothing to inspect."]
    expect output_of("repairs") == """
      Date        Repaired  Net    Result                      Note
      2026-08-29  bajo      bajo1  restored, at 100% of usual
      2026-08-29  bajo      bajo2  restored, at 100% of usual
      2026-08-29  bajo      bajo3  restored, at 100% of usual
      2026-08-29  bajo      bajo4  restored, at 100% of usual
      2026-10-28  alto1     alto1  restored, at 100% of usual

      """
  })
}

test "relearning two sound nets in thicker fog leaves a torn one on the round" with scenarios {
  with_nets(in_a_row("A B C D E"), () => {
    _ = add_rows([
      showing("A B D E", 300, "05-01", "06-30"),
      showing("C", 300, "05-01", "05-31"),
      showing("C", 120, "06-03", "06-30"),
      showing("A B", 1230, "07-03", "07-30"),
      showing("C", 468, "07-03", "07-30"),
      showing("D E", 1170, "07-03", "07-30"),
    ])

    before = round_lines()
    expect before[1] == "   C is at 39% of usual since 2026-05-31"
    for net in ["D", "E"] { _ = output_of("relearn {net} 2026-07-30") }
    expect round_lines() == before

    _ = add_rows([
      showing("A B", 1230, "08-02", "08-29"),
      showing("C", 468, "08-02", "08-29"),
      showing("D E", 1170, "08-02", "08-29"),
    ])
    expect round_lines() == [
      "1. Check the mesh and gutter of C: about 254 L lost per foggy day",
      "   C is at 38% of usual since 2026-05-31",
    ]
  })
}

test "retiring three nets erases neither a closed case nor its repair's result" with scenarios {
  with_nets(in_a_row("A B C D"), () => {
    _ = add_rows([
      showing("A C", 300, "05-01", "08-29"),
      showing("B", 300, "05-01", "05-31"),
      showing("B", 120, "06-03", "06-30"),
      showing("B", 300, "07-03", "08-29"),
      showing("D", 60, "05-01", "07-30"),
      showing("D", 300, "08-02", "08-29"),
    ])
    _ = output_of("repair B 2026-06-30")
    write_file(
      "nets.csv",
      "net,x,y,tank,retired\nA,0,0,2000,yes\nB,10,0,2000,yes\nC,20,0,2000,yes\n",
    )
    expect output_of("nets nets.csv") == "Watching 1 net.\n"
    expect output_of("cases") == """
      Suspect    Net  Since       Opened      Yield  Lost L  State
      mesh of B  B    2026-05-31  2026-06-09    40%    1800  recovered 2026-07-06

      """
    expect output_of("repairs").lines()[1..]
      == ["2026-06-30  B         B    restored, at 100% of usual"]
  })
}

const relearn_b =
  "Can't be judged since the repair. If the net and its neighbors are sound, relearn: B 2026-06-30"

test "when a net that was poor from the start is mended, the round says to relearn it"
    with scenarios {
  with_nets(in_a_row("A B C"), () => {
    _ = add_rows([
      showing("A C", 300, "05-01", "08-02"),
      showing("B", 120, "05-01", "06-30"),
      showing("B", 300, "07-03", "08-02"),
    ])
    _ = output_of("repair B 2026-06-30")
    expect round_lines() == [
      "1. Check the mesh and gutter of A: about 150 L lost per foggy day",
      "   A is at 41% of usual since 2026-06-30",
      "2. Check the mesh and gutter of C: about 150 L lost per foggy day",
      "   C is at 41% of usual since 2026-06-30",
      "Repaired, and waiting for readings: B",
      relearn_b,
    ]

    _ = output_of("relearn B 2026-06-30")
    expect round_lines() == ["Nothing to inspect."]
  })
}

test "the round says to relearn a net that's mended just as its neighbors are relearned"
    with scenarios {
  with_nets(in_a_row("A B C D"), () => {
    _ = add_rows([
      showing("A C D", 300, "05-01", "08-29"),
      showing("B", 300, "05-01", "05-31"),
      showing("B", 120, "06-03", "06-30"),
      showing("B", 300, "07-03", "08-29"),
    ])
    for net in ["A", "C", "D"] { _ = output_of("relearn {net} 2026-06-30") }
    _ = output_of("repair B 2026-06-30")
    expect round_lines() == [
      "1. Check the mesh and gutter of B: about 60 L lost per foggy day",
      "   B is at 40% of usual since 2026-05-31",
      relearn_b,
    ]

    _ = output_of("relearn B 2026-06-30")
    expect round_lines() == ["Nothing to inspect."]
  })
}
