// Reads the CSV sheets that people fill in.
import csv
import time { Date }
import unicode
import ./history { Capacity, Entry, History, Meters, Name, NetSheet, Refused, Setup }
import ./tank { Reading }
import ./units { Volume }

data NetRow { net: Name, x: Meters, y: Meters, tank: Capacity, pipe: Name?, retired: Text? }
data ReadingRow { date: Date, net: Name, liters: Volume, left: Volume?, overflow: Text? }

NetRow is csv.Csv
ReadingRow is csv.Csv

// Any other column is refused, since skipping a misspelled "overflow" would give wrong answers.
const ignored_columns: List<Text> = ["note", "volunteer"]

pub fn read_nets(text: Str) -> NetSheet {
  var setups = List<Setup>()
  header = each_row<NetRow>(text, ["pipe", "retired"], row => {
    is_retired = is_ticked("retired", row.retired)
    setups.push(Setup {
      name: row.net,
      x: row.x,
      y: row.y,
      capacity: row.tank,
      pipe: row.pipe,
      is_retired,
    })
  })

  NetSheet { setups, has_pipe: header.has("pipe"), has_retired: header.has("retired") }
}

pub fn read_readings(text: Str, known: History, today: Date) -> List<Entry> {
  var entries = List<Entry>(), ids = Map<Text, history.NetId>()
  _ = each_row<ReadingRow>(text, ["left", "overflow"], row => {
    net = ids.get_or_insert_by(row.net, () => known.id_of(row.net))
    history.check_date(row.date, today)
    left = row.left else 0
    if left > row.liters {
      fail Refused { reason: "more was left in the tank than was found" }
    }

    reading = Reading {
      date: row.date,
      found: row.liters,
      left,
      overflowed: is_ticked("overflow", row.overflow),
      capacity: known.nets[net].setup.capacity,
    }

    entries.push(Entry { net, reading })
  })

  entries
}

fn is_ticked(column: Str, cell: Text?) -> Bool {
  match unicode.lower(cell else "") {
    "yes" | "y" | "sí" | "si" | "x" | "true" | "1" => true
    "" | "no" | "n" | "false" | "0" => false
    else => fail Refused { reason: "{column} has to be yes or no" }
  }
}

// Returns the names of the sheet's columns.
fn each_row<T: csv.Csv + Owned>(
  text: Str,
  optional: [Str],
  handle: fn(T) fails Refused,
) -> List<Text> {
  // Spreadsheets separate cells with semicolons where the comma is the decimal mark.
  separator = csv.guess_separator(text)
  decimal_mark: csv.DecimalMark = if separator == ';' { :comma } else { :point }
  options = csv.RecordOptions { allow_missing: optional, trim_cells: true, decimal_mark }

  {
    var reader = csv.named_reader(text, separator)
    reader.rename_columns(name => name.trim().lower_ascii())
    check_header(reader.names, csv.column_names<T>(), optional)

    while reader.next() {
      if reader.row.all(cell => cell.is_blank()) { continue }
      row = reader.decode<T>(options)
      handle(row) catch refused {
        fail Refused { reason: "line {reader.line}: {refused.reason}" }
      }
    }

    reader.names
  } catch failure {
    fail match failure {
      Refused(refused) => refused
      csv.ParseError(cause) => Refused { reason: "{cause}" }
      csv.RecordError(cause) => Refused { reason: "{cause}" }
    }
  }
}

fn check_header(header: [Text], columns: [Text], optional: [Str]) {
  for column in columns {
    if not header.has(column) and not optional.has(column) {
      fail Refused { reason: "there's no column called {column}" }
    }
  }

  allowed = columns + ignored_columns
  for name in header {
    if not allowed.has(name) {
      fail Refused { reason: "the column \"{name}\" isn't one of {allowed.join(", ")}" }
    }
  }
}
