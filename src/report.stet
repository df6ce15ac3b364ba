// Words what the commands print.
import time { Date, YearMonth }
import unicode
import ./cases { Suspect }
import ./history { Added, History, Net }
import ./inspection { Concern, Job, Notice, Stop }
import ./monthly
import ./plan { Row }
import ./repairs { Outcome }
import ./streak { Tally }
import ./track { Fault, Track }
import ./units { Day, Liters }

fn exact(liters: Liters) -> Text { liters.text().without_trailing_zeros() }

fn rounded(liters: Liters) -> Text { "{liters.to_int(:half_up)}" }

fn date(day: Day) -> Text { "{Date.from_day_number(day)}" }

fn percent(caught: Liters, expected: Liters) -> Int { caught.units * 100 / expected.units }

fn level(tally: Tally) -> Text { "{percent(tally.caught, tally.expected)}%" }

pub fn nets(known: History) -> Text {
  "Watching {known.nets.count(net => not net.setup.is_retired).with_noun("net")}.\n"
}

pub fn added(counts: Added) -> Text {
  var text = "Added {counts.new.with_noun("reading")}"
  if counts.replaced > 0 { text.add(", corrected {counts.replaced}") }
  if counts.repeated > 0 { text.add(", skipped {counts.repeated} already recorded") }
  text + ".\n"
}

pub fn totals(known: History) -> Text {
  var rows: List<List<Text>> = [["Net", "Readings", "Liters"]]
  var all_liters: Liters = 0, all_readings = 0, all_minimums = 0
  for net in known.nets {
    liters = net.tank.total()
    minimums = net.tank.minimum_count()
    rows.push(total_row(net.setup.name, net.tank.readings.size, liters, minimums))
    all_liters += liters
    all_readings += net.tank.readings.size
    all_minimums += minimums
  }

  rows.push(total_row("Total", all_readings, all_liters, all_minimums))
  unicode.format_table(rows, [:left, :right, :right])
}

fn total_row(name: Str, readings: Int, liters: Liters, minimums: Int) -> List<Text> {
  var row: List<Text> = [name, "{readings}", exact(liters)]
  if minimums > 0 {
    row.push("or more: {minimums.with_noun("reading")} gave only a minimum")
  }

  row
}

pub fn monthly_totals(known: History) -> Text {
  if known.latest_day() is none { return no_readings }

  var rows: List<List<Text>> = [["Month", "Net", "Liters"]]
  all = monthly.of(known)
  for of_month in all.chunks_by(row => row.month) {
    month = of_month[0].month
    for row in of_month {
      rows.push(month_row(month, row.net, row.liters, row.is_minimum))
    }

    liters = of_month.sum(row => row.liters)
    rows.push(month_row(month, "Total", liters, of_month.any(row => row.is_minimum)))
  }

  unicode.format_table(rows, [:left, :left, :right])
}

fn month_row(month: YearMonth, name: Str, liters: Liters, is_minimum: Bool) -> List<Text> {
  var row: List<Text> = ["{month}", name, exact(liters)]
  if is_minimum { row.push("or more") }
  row
}

pub fn case_list(known: History, tracks: [Track]) -> Text {
  all = cases.of(known, tracks)
  if all.is_empty() { return "No case has been opened.\n" }

  var rows: List<List<Text>> = [["Suspect", "Net", "Since", "Opened", "Yield", "Lost L", "State"]]
  for case in all {
    for at, member in case.members {
      setup = known.nets[member.net].setup
      tally = tracks[member.net].during(member.fault)
      rows.push([
        if at == 0 { suspect_name(case.suspect(known)) } else { "" },
        setup.name,
        date(member.fault.since),
        date(member.fault.opened),
        level(tally),
        rounded(tally.lost()),
        fault_state(member.fault, setup.is_retired),
      ])
    }
  }

  unicode.format_table(rows, [:left, :left, :left, :left, :right, :right])
}

fn suspect_name(suspect: Suspect) -> Text {
  match suspect {
    :mesh(net) => "mesh of {net}"
    :pipe(pipe) => "pipe {pipe}"
  }
}

fn fault_state(fault: Fault, is_retired: Bool) -> Text {
  match fault.ending {
    none => if is_retired { "net retired" } else { "open" }
    some(:recovered(_, on)) => "recovered {date(on)}"
    some(:relearned(on)) => "relearned {date(on)}"
  }
}

pub fn periods(followed: Track) -> Text {
  if followed.checks.is_empty() { return "It takes two readings to measure a period.\n" }

  var rows: List<List<Text>> = [["From", "To", "Liters", "Expected", "Yield", "Verdict"]]
  for check in followed.checks {
    at_least = if check.is_minimum { ">=" } else { "" }
    is_unsure = check.verdict is :short | :usual and check.sure_since is none
    rows.push([
      date(check.span.start),
      date(check.span.end),
      at_least + exact(check.caught),
      check.expected.map(expected => rounded(expected)) else "",
      if check.verdict.is_measured and check.expected is some(expected) {
        "{at_least}{percent(check.caught, expected)}%"
      } else {
        ""
      },
      check.verdict.description + if is_unsure { "?" } else { "" },
    ])
  }

  unicode.format_table(rows, [:left, :left, :right, :right, :right])
}

pub fn repair_list(known: History, tracks: [Track]) -> Text {
  if known.repairs.is_empty() { return "No repair has been recorded.\n" }

  var rows: List<List<Text>> = [["Date", "Repaired", "Net", "Result", "Note"]]
  for repair in known.repairs {
    for id, net in known.nets {
      if not repair.covers(net) { continue }
      outcome = outcome_text(repairs.outcome(known, repair, id, tracks[id]))
      rows.push(["{repair.date}", repair.place, net.setup.name, outcome, repair.note])
    }
  }

  unicode.format_table(rows, [])
}

fn outcome_text(outcome: Outcome) -> Text {
  match outcome {
    :restored(tally) => "restored, at {level(tally)} of usual"
    :partly_restored(tally) => "partly restored, at {level(tally)} of usual"
    :not_restored(tally) => "not restored, at {level(tally)} of usual"
    :waiting => "waiting for readings that can be compared"
    :superseded => "unknown: repaired again too soon to tell"
    :no_baseline => "unknown: usual yield not learned yet"
  }
}

const no_readings = "There are no readings yet.\n"

pub fn round(known: History, tracks: [Track], max_stops: Size) -> Text {
  latest_day = known.latest_day() else return no_readings
  var text = "Inspection round, from readings up to {date(latest_day)}\n"

  stops = inspection.stops(known, tracks)
  for at, stop in inspection.walking_order(known, stops.first_items(max_stops)) {
    text.add("{at + 1}. {stop_text(known, stop)}")
  }

  if stops.is_empty() { text.add("Nothing to inspect.\n") }
  if stops.size > max_stops {
    text.add("Left for a later round: {(stops.size - max_stops).with_noun("smaller case")}\n")
  }

  text + notice_lines(known, tracks, latest_day)
}

// The lines that end the round. They leave out retired nets.
fn notice_lines(known: History, tracks: [Track], latest_day: Day) -> Text {
  var waiting = List<Text>(), entries = Concern.all.map(_ => List<Text>())
  for id, net in known.nets {
    if net.setup.is_retired { continue }
    repaired = repairs.latest(known, id, tracks[id])
    if repaired?.outcome is some(:waiting) { waiting.push(net.setup.name) }
    notice = inspection.notice(net, tracks[id], repaired, latest_day) else continue
    entries[Int(notice.concern)].push(notice_entry(notice, net, tracks[id]))
  }

  var text = list_line("Repaired, and waiting for readings", waiting)
  for concern in Concern.all { text.add(list_line(concern.heading, entries[Int(concern)])) }
  text
}

fn notice_entry(notice: Notice, net: Net, followed: Track) -> Text {
  name = net.setup.name
  if notice.concern is :overflowed and plan.row_for(net, followed) is some(row) {
    return if row.lasts == 1 { "{name} every day" } else { "{name} every {row.lasts} days" }
  }

  if notice.relearn_from is some(day) { "{name} {date(day)}" } else { name }
}

fn stop_text(known: History, stop: Stop) -> Text {
  task = match stop.suspect {
    :mesh(net) => "Check the mesh and gutter of {net}"
    :pipe(pipe) => "Check pipe {pipe}, and then its nets"
  }

  var text = "{task}: about {rounded(stop.daily_loss())} L lost per foggy day\n"
  for job in stop.jobs {
    text.add("   {known.nets[job.net].setup.name} is {job_state(job)}\n")
  }

  text
}

// The recent yield is given too, if it's this many percentage points from the overall one.
const notable_change = 10

fn job_state(job: Job) -> Text {
  overall = percent(job.tally.caught, job.tally.expected)
  lately = percent(job.recent.caught, job.recent.expected)
  state = if job.failed_repair is some(repaired) {
    "still at {overall}% of usual after the repair of {repaired}"
  } else {
    "at {overall}% of usual since {date(job.since)}"
  }

  if (lately - overall).abs() < notable_change { state } else { "{state}, and lately at {lately}%" }
}

fn list_line(heading: Str, entries: [Text]) -> Text {
  if entries.is_empty() { "" } else { "{heading}: {entries.join(", ")}\n" }
}

const week_days = 7

pub fn emptying_plan(known: History, tracks: [Track], next_reading: Date?) -> Text {
  latest_day = known.latest_day() else return no_readings
  planned = plan.of(known, tracks)
  too_small = planned.rows
    .filter(row => row.lasts < week_days)
    .map(row => { "{row.name} needs over {row.wet_day * week_days} L" })

  var text = "Emptying plan, from readings up to {date(latest_day)}\n"
  text.add(plan_table(planned.rows))
  text.add(list_line("Too small to last a week", too_small))
  text.add(list_line("Too few readings to plan", planned.unplanned))
  if next_reading is some(next) {
    plan.check_next_reading(next, latest_day)
    for visit in plan.visits(planned.rows, latest_day, next.day_number()) {
      text.add(list_line("Empty on {date(visit.day)}", visit.tanks.map(row => row.name)))
    }

    text.add("Read all tanks on {next}\n")
  }

  text
}

fn plan_table(planned: [Row]) -> Text {
  if planned.is_empty() { return "" }

  var rows: List<List<Text>> = [
    ["Net", "Tank", "Wet day", "Lasts", "Empty by", "Overflows", "Spilled L"],
  ]

  for row in planned {
    rows.push([
      row.name,
      exact(row.capacity),
      "{row.wet_day}",
      "{row.lasts}",
      date(row.empty_by),
      "{row.overflows}",
      rounded(row.spilled),
    ])
  }

  unicode.format_table(rows, [:left, :right, :right, :right, :left, :right, :right])
}
