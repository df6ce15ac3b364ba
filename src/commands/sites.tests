// Hillsides that the tests of several commands start from.
import server/scenarios { write_file }
import /src/main { add_rows, header, in_a_row, on, output_of, visits, with_nets, with_no_history }

// Starts with three nets that have no readings.
pub fn with_site(scene: fn()) {
  with_nets(in_a_row("A B", tank: 500, pipe: "north") + in_a_row("C", 20, tank: 500), () => {
    write_file("one.csv", header + "2020-06-01,A,100,40,\n2020-06-01,B,500,,\n")
    write_file("two.csv", header + "2020-06-01,A,100,40,\n2020-06-04,A,90.5,,\n")
    scene()
  })
}

// Each week is what A, B and C caught by a Monday, counting from week 0 on 2020-06-01.
pub fn add_weeks(first_week: Int, weeks: [[Int; 3]]) -> Text {
  add_rows([visits("A B C", on("2020-06-01") + 7 * first_week, 7, weeks)])
}

pub const sound = [400, 200, 300]
pub const torn = [160, 200, 300]
pub const blocked = [100, 40, 300]
pub const dry = [0, 3, 8]

// Starts with five weeks of sound readings, the last on 2020-06-29.
pub fn with_learned_site(scene: fn()) {
  with_site(() => {
    _ = add_weeks(0, [sound, sound, sound, sound, sound])
    scene()
  })
}

// Starts with four equal nets, whose history begins in the dry season. B has since torn.
pub fn with_tear_after_dry_start(scene: fn()) {
  with_nets(in_a_row("A B C D", apart: 20, tank: 5000), () => {
    start = List.filled(1, [0; 4]) + List.filled(6, [16, 8, 8, 8]) + List.filled(12, [400; 4])
    expect add_rows([visits("A B C D", on("2026-03-01"), 4, start)]) == """
      Added 76 readings.

      Inspection round, from readings up to 2026-05-12
      Nothing to inspect.

      """

    tear = List.filled(4, [400, 160, 400, 400])
    expect add_rows([visits("A B C D", on("2026-05-16"), 4, tear)]) == """
      Added 16 readings.

      Inspection round, from readings up to 2026-05-28
      1. Check the mesh and gutter of B: about 60 L lost per foggy day
         B is at 40% of usual since 2026-05-12

      """
    scene()
  })
}

// A and B share a pipe, and G is retired. Those three get larger tanks. C is then at 65% for
// months, and in the last four weeks it catches nothing, while the pipe leaks.
pub fn with_larger_tanks(scene: fn()) {
  on_pipe = in_a_row("A B", apart: 20, tank: 1000, pipe: "alto")
  others = in_a_row("C D E F", 40, apart: 20, tank: 1000) + ["G,120,0,1000,,yes"]
  with_nets(on_pipe + others, () => {
    write_file("tanks.csv", "net,x,y,tank\nA,0,0,2500\nB,20,0,2500\nG,120,0,2500\n")
    expect output_of("nets tanks.csv") == "Watching 6 nets.\n"

    season = List.filled(1, [0; 6])
      + List.filled(8, [400; 6])
      + List.filled(28, [400, 400, 260, 400, 400, 400])
      + List.filled(7, [240, 240, 0, 400, 400, 400])
    expect add_rows([visits("A B C D E F", on("2026-04-01"), 4, season)])
      .starts_with("Added 264 readings.\n")
    scene()
  })
}

// A month of fog is followed by six with none. Then the fog rises steadily, with B at 20%.
pub fn with_rising_fog(scene: fn()) {
  with_nets(in_a_row("A B C D", apart: 20, tank: 2500), () => {
    var year = List.filled(1, [0; 4]) + List.filled(8, [400; 4]) + List.filled(45, [0; 4])
    for fog in 410..=510 by 10 { year.push([fog, fog / 5, fog, fog]) }
    expect add_rows([visits("A B C D", on("2025-10-01"), 4, year)])
      .starts_with("Added 260 readings.\n")
    scene()
  })
}

pub const autumn_sheet = """
  date,net,liters,left
  2025-10-30,C,0,
  2025-11-20,A,50,
  2025-11-20,B,0,
  2025-11-28,A,400.25,100
  2025-11-29,B,300,
  2025-12-02,B,600,
  2025-12-02,C,330,
  2025-12-03,A,600,
  2025-12-30,B,500,
  2025-12-31,A,700,
  2026-01-02,B,100,
  2026-01-03,A,90,

  """

// It has a late reading for A. D and E are then left full, and overflow.
pub const spring_sheet = """
  date,net,liters,left
  2025-11-30,A,150,150
  2026-03-20,E,0,
  2026-03-24,E,200,
  2026-03-28,D,500,500
  2026-03-28,E,500,500
  2026-04-02,D,500,
  2026-04-02,E,500,

  """

// Starts with five nets that have no readings. C is retired.
pub fn with_monthly_site(scene: fn()) {
  nets: List<Text> = ["A,0,0,1000,,", "B,20,0,600,,", "C,40,0,1000,,yes"]
  with_nets(nets + in_a_row("D E", 60, apart: 20, tank: 500), () => {
    write_file("autumn.csv", autumn_sheet)
    write_file("spring.csv", spring_sheet)
    scene()
  })
}

// Starts with five nets in loma.json, from sheets with semicolons and decimal commas. A and B have
// torn, and A's tank has spilled once.
pub fn with_loma(scene: fn()) {
  with_no_history(() => {
    write_file(
      "nets.csv",
      "net;x;y;tank\nA;0,5;0;1000\nB;10,5;0;1000\nC;20,5;0;1000\nD;30,5;0;1000\nE;40,5;0;1000\n",
    )
    expect output_of("--history loma.json nets nets.csv") == "Watching 5 nets.\n"

    var season = List.filled(1, [0; 5]) + List.filled(5, [400; 5])
    season.push([320, 400, 400, 400, 400])
    season.push([20; 5])
    season.grow_by(4, [160, 240, 400, 400, 400])
    rows = visits("A B C D E", on("2026-05-01"), 4, season)
      .replace(",", ";")
      .replace("\n", ";\n")
      .replace("05-21;A;400", "05-21;A;400,5")
      .replace("06-06;A;160;;;", "06-06;A;300;sí;;tank tilted, spilling")
    write_file("season.csv", "date;net;liters;overflow;volunteer;note\n" + rows)
    expect output_of("--history loma.json add season.csv") == """
      Added 60 readings.

      Inspection round, from readings up to 2026-06-14
      1. Check the mesh and gutter of A: about 60 L lost per foggy day
         A is at 40% of usual since 2026-05-29
      2. Check the mesh and gutter of B: about 40 L lost per foggy day
         B is at 60% of usual since 2026-05-29

      """
    scene()
  })
}
