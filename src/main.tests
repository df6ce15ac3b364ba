// These helpers run the real main on a simulated machine. Each command's tests are in commands/.
import server/scenarios { CommandResult, run_command, write_file }
import ./units { Day }

pub const header = "date,net,liters,left,overflow\n"

pub fn with_no_history(scene: fn()) { scenarios.run(main, autostart: false, () => scene()) }

// Starts with the nets in these rows of net,x,y,tank,pipe,retired. They have no readings.
pub fn with_nets(rows: [Text], scene: fn()) {
  with_no_history(() => {
    write_file("nets.csv", "net,x,y,tank,pipe,retired\n" + rows.join("\n"))
    in_use = rows.count(row => not row.ends_with(",yes"))
    expect output_of("nets nets.csv") == "Watching {in_use} nets.\n"
    scene()
  })
}

// Rows for nets that stand in a line, from `x` on.
pub fn in_a_row(
  names: Str,
  x: Int = 0,
  apart: Int = 10,
  tank: Int = 2000,
  pipe: Str = "",
) -> List<Text> {
  words = names.words().list()
  List.filled_by(words.size, at => "{words[at]},{x + apart * at},0,{tank},{pipe},")
}

pub fn output_of(command: Str) -> Text {
  ran = run_command(command)
  expect (ran.exit_code, ran.stderr) == (0, "")
  ran.stdout
}

pub fn refusal(reason: Str) -> CommandResult {
  CommandResult { exit_code: 1, stderr: "fogwatch: {reason}\n" }
}

// The lines of the round, below its title.
pub fn round_lines(options: Str = "") -> List<Text> {
  output = output_of("round {options}")
  output.lines()[1..].map(line => copy line)
}

pub fn on(date: Str) -> Day { Date.parse(date)?.day_number() else panic("it's a date") }

// Rows for visits that are `gap` days apart. Each visit has what the named nets showed.
pub fn visits<n>(names: Str, first: Day, gap: Int, found: [[Int; n]]) -> Text {
  nets = names.words().list()
  var rows = ""
  for at, visit in found {
    date = Date.from_day_number(first + gap * at)
    for net, liters in visit { rows.add("{date},{nets[net]},{liters},,\n") }
  }

  rows
}

// Rows in which each of these nets shows the same, every third day between two dates of 2026.
pub fn showing(names: Str, liters: Int, from: Str, to: Str) -> Text {
  first = on("2026-{from}")
  found = List.filled((on("2026-{to}") - first) / 3 + 1, [liters; 1])
  names.words().map(name => visits(name, first, 3, found)).join("")
}

// Adds these rows as one sheet, and returns what that prints.
pub fn add_rows(rows: [Text]) -> Text {
  write_file("rows.csv", header + rows.join(""))
  output_of("add rows.csv")
}
