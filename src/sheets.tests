const today = Date { year: 2026, month: 7, day: 1 }

fn readings(text: Str) -> List<Entry> {
  var known = History()
  known.set_up(read_nets("net,x,y,tank\nA,0,0,500\nB,5,0,1100\n"))
  read_readings(text, known, today)
}

fn refusal(text: Str) -> Text {
  _ = readings(text) catch refused { return refused.reason }
  "accepted"
}

test "nets may leave out their pipe" {
  expect read_nets("net,x,y,tank,pipe,retired\nA,1.5,-2,500,north,\nB,0,0,20,,yes\n").setups == [
    Setup { name: "A", x: 1.5, y: -2, capacity: 500, pipe: "north" },
    Setup { name: "B", x: 0, y: 0, capacity: 20, is_retired: true },
  ]
}

type Pipe = alto | bajo
data Cells { tank: Capacity, pipe: Pipe?, retired: Bool? }
data DrawnSheet { has_pipe: Bool, has_retired: Bool, rows: [Cells?; 3] }

test "each net is as the latest sheet to give each of its cells says" (sheets: List<DrawnSheet>) {
  var known = History(), written = Map<(Text, Text), Text>()
  for sheet in sheets {
    var columns: List<Text> = ["tank"]
    if sheet.has_pipe { columns.push("pipe") }
    if sheet.has_retired { columns.push("retired") }

    var text = "net,x,y,{columns.join(",").upper_ascii()}"
    for net, row in sheet.rows {
      cells = row else continue
      text.add("\nN{net},0,0")
      for column in columns {
        cell: Text = match column {
          "tank" => cells.tank.text()
          "pipe" => cells.pipe?.name else ""
          else => cells.retired.map(is_retired => "{is_retired}") else ""
        }

        text.add(",{cell}")
        written[("N{net}", column)] = cell
      }
    }

    known.set_up(read_nets(text))
    for setup in known.nets.map(net => net.setup) {
      expect setup.capacity.text() == written.get((setup.name, "tank"))
      expect (setup.pipe else "") == (written.get((setup.name, "pipe")) else "")
      expect setup.is_retired == (written.get((setup.name, "retired")) == "true")
    }
  }
}

test "a sheet is read as a spreadsheet saves it" {
  text = each(
    "date,net,liters,left,overflow\n2026-07-01,B,12.5,2,yes",
    "\u{feff}Net; Date;Liters;Overflow;Left;Volunteer\r\n b ;2026-07-01;12,5;Sí;2;Rosa\r\n;;;;;\r\n",
  )

  reading = Reading { date: today, found: 12.5, left: 2, overflowed: true, capacity: 1100 }
  expect readings(text) == [Entry { net: 1, reading }]
}

test "a bad row is refused with its line" {
  header = "date,net,liters,left,overflow\n"
  expect refusal(header + "2026-07-02,A,5, , ") == "accepted"
  expect refusal(header + "2026-07-03,A,5,,") == "line 2: 2026-07-03 is in the future"
  expect refusal(header + "0226-07-01,A,5,,") == "line 2: 0226-07-01 is before 1970"
  expect refusal(header + "2026-07-01,Z,5,,") == "line 2: there's no net called Z"
  expect refusal(header + "2026-07-01,A,5,6,") == "line 2: more was left in the tank than was found"
  expect refusal(header + "2026-07-01,A,5,,maybe") == "line 2: overflow has to be yes or no"
  expect refusal(header + "2026-07-01,A,-5,,") == "liters: must be 0 to 100000, on line 2"
  expect refusal(header + "2026-07-01,A,,,").starts_with("liters: is empty")
  expect refusal(header + "2026-02-30,A,5,,").starts_with("date: must be a date")
}

test "a bad header is refused" {
  expect refusal("") == "there's no column called date"
  expect refusal("date,net,liters,overflw\n").starts_with("the column \"overflw\" isn't one of")
}

test "a damaged sheet is read or refused, and never crashes" (position: u8, byte: u8?) {
  var sheet = copy "date,net,liters,left,overflow\n2026-07-01,\"B\",12.5,2,yes\n".bytes
  at = Int(position) % sheet.size
  if byte is some(new) { sheet[at] = new } else { sheet.truncate(at) }
  expect not refusal(sheet.utf8_lossy()).is_empty()
}
