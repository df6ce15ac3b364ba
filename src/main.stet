// The fogwatch command: reads its arguments and files, and prints a report.
import cli
import io
import system
import time { Date }
import ./history { Added, Entry, History, Refused }
import ./report
import ./sheets
import ./storage
import ./survey
import ./track { Track }

// Compares each fog net with its neighbors, and keeps a list of what to repair.
data Options {
  history: cli.File?,  // where the history is kept (default: fogwatch.json)
  command: Command,
}

type Command =
  | nets(file: cli.File)  // add or update nets, from a CSV of net,x,y,tank[,pipe,retired]
  | add(files: Files, Add)  // add readings, from CSVs of date,net,liters[,left,overflow]
  | round(Round)  // print the inspection round
  | plan(date: Date?)  // say when to empty each tank, until all are next read on this date
  | cases  // list all cases, open and closed
  | repair(net_or_pipe: Text, date: Date, Repair)  // record a repair
  | repairs  // say whether each repair restored the usual yield
  | show(net: Text)  // print the verdict on each of a net's readings
  | totals(Totals)  // print the liters that each net has collected
  | relearn(net: Text, date: Date)  // learn a rebuilt or moved net afresh from this date
  | forget(Mistake)  // remove something that was recorded by mistake

type Mistake =
  | reading(net: Text, date: Date)         // remove a reading
  | repair(net_or_pipe: Text, date: Date)  // remove a repair
  | relearn(net: Text, date: Date)         // go back to what was learned before

type Files = List<cli.File> where it.size > 0

data Add {
  replace: Bool,  // let these readings correct ones that were added before
}

const default_stops = 5

type Stops = Size where it >= 1

data Round {
  stops: Stops = default_stops,  // the most stops to list
}

data Repair {
  note: Text?,  // what was done
}

data Totals {
  by_month: Bool,  // give each month's liters
}

Options is cli.Cli { history as "--history FILE", command as "COMMAND" }

fn read_sheet(file: cli.File) -> Text { io.read_text(file.path()) }

fn in_file(file: cli.File, refused: Refused) -> Refused {
  Refused { reason: "{file.text()}: {refused.reason}" }
}

fn set_up_nets(path: Path, file: cli.File) -> Text {
  setups = sheets.read_nets(read_sheet(file)) catch Refused(why) { fail in_file(file, why) }
  report.nets(storage.change(path, may_create: true, (edit known) => known.set_up(setups)))
}

fn add_readings(path: Path, files: Files, replace: Bool, today: Date) -> Text {
  texts = files.map(file => read_sheet(file))
  var added = Added {}
  saved = storage.change(path, (edit known) => {
    var entries = List<Entry>()
    for at, text in texts {
      entries += sheets.read_readings(text, known, today) catch why { fail in_file(files[at], why) }
    }

    added = known.add(entries, replace)
  })

  report.added(added) + "\n" + report.round(saved, survey.of(saved), default_stops)
}

fn surveyed<E>(known: History, word: fn(History, [Track]) -> Text fails E) -> Text {
  word(known, survey.of(known))
}

fn run(options: Options) -> Text {
  // A plan saves nothing, so none of its estimates can enter the totals. Nor does `totals` save.
  claim if options.command is :plan(_) | :totals(_) { storage.change never called }

  path: Path = if options.history is some(file) { file.path() } else { "fogwatch.json" }
  today = time.date(Clock.now())
  match options.command {
    :nets(file) => set_up_nets(path, file)
    :add(files, add) => add_readings(path, files, add.replace, today)
    :round(round) => {
      surveyed(storage.load(path), (known, tracks) => report.round(known, tracks, round.stops))
    }
    :plan(date) => {
      surveyed(storage.load(path), (known, tracks) => report.emptying_plan(known, tracks, date))
    }
    :cases => surveyed(storage.load(path), report.case_list)
    :show(net) => {
      surveyed(storage.load(path), (known, tracks) => report.periods(tracks[known.id_of(net)]))
    }
    :repair(place, date, repair) => {
      history.check_date(date, today)
      _ = storage.change(path, (edit known) => known.add_repair(place, date, repair.note))
      "Recorded. After more readings, `fogwatch repairs` will say whether it worked.\n"
    }
    :repairs => surveyed(storage.load(path), report.repair_list)
    :totals(totals) => {
      known = storage.load(path)
      if totals.by_month { report.monthly_totals(known) } else { report.totals(known) }
    }
    :relearn(net, date) => {
      history.check_date(date, today)
      _ = storage.change(path, (edit known) => known.relearn(net, date))
      "Its usual yield will be learned from readings after {date}.\n"
    }
    :forget(mistake) => {
      _ = storage.change(path, (edit known) => match mistake {
        :reading(net, date) => known.forget_reading(net, date)
        :repair(place, date) => known.forget_repair(place, date)
        :relearn(net, date) => known.forget_relearn(net, date)
      })

      "Removed.\n"
    }
  }
}

fn main() -> u8 {
  // A command saves once or not at all, so it can't stop with half of its changes made.
  claim never uses files except [files.read, storage.change]
  claim storage.change.calls.size <= 1

  options = cli.read<Options>("fogwatch") catch stop { return cli.report(stop) }
  output = run(options) catch failure {
    return match failure {
      Refused(refused) => io.report(1, "fogwatch: {system.unquoted_line(refused.reason)}")
      io.Error(cause) => io.report(2, "fogwatch: {cause}")
    }
  }

  io.write_stdout(output) catch cause { return io.report(3, "fogwatch: output was lost: {cause}") }
  0
}
