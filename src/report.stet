// Words what the commands print.
import unicode
import ./history { Added, History }
import ./units { Liters }

fn exact(liters: Liters) -> Text { liters.text().without_trailing_zeros() }

pub fn nets(known: History) -> Text {
  "Watching {known.nets.count(net => not net.setup.is_retired).with_noun("net")}.\n"
}

pub fn added(counts: Added) -> Text {
  var text = "Added {counts.new.with_noun("reading")}"
  if counts.replaced > 0 { text.add(", corrected {counts.replaced}") }
  if counts.repeated > 0 { text.add(", skipped {counts.repeated} already recorded") }
  text + ".\n"
}

pub fn totals(known: History) -> Text {
  var rows: List<List<Text>> = [["Net", "Readings", "Liters"]]
  var all_liters: Liters = 0, all_readings = 0, all_minimums = 0
  for net in known.nets {
    liters = net.tank.total()
    minimums = net.tank.minimum_count()
    rows.push(total_row(net.setup.name, net.tank.readings.size, liters, minimums))
    all_liters += liters
    all_readings += net.tank.readings.size
    all_minimums += minimums
  }

  rows.push(total_row("Total", all_readings, all_liters, all_minimums))
  unicode.format_table(rows, [:left, :right, :right])
}

fn total_row(name: Str, readings: Int, liters: Liters, minimums: Int) -> List<Text> {
  var row: List<Text> = [name, "{readings}", exact(liters)]
  if minimums > 0 {
    row.push("or more: {minimums.with_noun("reading")} gave only a minimum")
  }

  row
}
