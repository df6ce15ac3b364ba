// All that's saved: the nets, and what people wrote down about them.
//
// No conclusion is saved. Each run works them out afresh, so a late or corrected reading has the
// same effect as one that was right and on time.
import json { Json }
import time { Date }
import unicode
import ./tank { Reading, Recorded, Tank }
import ./units { Day, Volume }

pub type Name = Text where is_name(it), "has to be a name that can be printed"

fn is_name(text: Str) -> Bool {
  not text.is_blank() and not text.chars.any(char => char.is_unsafe_to_print())
}

// A position on any grid. The range has room for UTM coordinates.
pub type Meters = Decimal(2) where -10_000_000 <= it <= 10_000_000

pub type Capacity = Volume where it > 0

// What the sheet of nets says about one.
pub data Setup {
  name: Name,
  x: Meters,
  y: Meters,
  capacity: Capacity,
  pipe: Name? = none,
  is_retired: Bool = false,
}

pub fn Setup.is_on(self, pipe: Str) -> Bool { @pipe is some(own) and is_same_name(own, pipe) }

// If the sheet has no column for pipes, or for being retired, its setups have the default for it.
pub data NetSheet { setups: List<Setup>, has_pipe: Bool = true, has_retired: Bool = true }

pub data Net {
  setup: Setup,
  tank: Tank,
  relearn_dates: List<Date> = [],  // Its usual yield is learned afresh from each of these.
}

// A net's position in `History.nets`. Nets are never removed, so it stays valid.
pub type NetId = Size

// `place` is a net or a pipe, and `nets` are those that it served when the repair was recorded.
pub data Repair { place: Name, date: Date, nets: List<Name>, note: Text }

pub fn Repair.day(self) -> Day { @date.day_number() }

pub fn Repair.covers(self, net: Net) -> Bool {
  @nets.any(name => is_same_name(name, net.setup.name))
}

pub data History {
  nets: List<Net>,
  repairs: List<Repair> = [],  // In order of date.
}

pub History is Json { is_saved = true }

pub fn History.new() -> History { History { nets: [] } }

// A request that can't be met, with the reason to give the user.
pub data Refused { reason: Text }

// Catches a mistyped year. `today` is in UTC, so the user's own date may be a day ahead of it.
pub fn check_date(date: Date, today: Date) {
  if time.days_between(today, date) > 1 { fail Refused { reason: "{date} is in the future" } }
  if date.year < 1970 { fail Refused { reason: "{date} is before 1970" } }
}

pub fn is_same_name(a: Str, b: Str) -> Bool { unicode.name_key(a) == unicode.name_key(b) }

pub fn History.find(self, name: Str) -> NetId? {
  @nets.find_where(net => is_same_name(net.setup.name, name))
}

pub fn History.id_of(self, name: Str) -> NetId {
  @find(name) else fail Refused { reason: "there's no net called {name}" }
}

// The day of the latest reading.
pub fn History.latest_day(self) -> Day? {
  @nets.filter_map(net => net.tank.readings.last()?.day()).max()
}

spec fn keeps_tanks(was: [Net], now: [Net]) -> Bool {
  now.size >= was.size and every id, net in now {
    if id < was.size { net.tank == was[id].tank } else { net.tank.readings.is_empty() }
  }
}

spec fn NetSheet.leaves_the_rest(self, was: Net, now: Net) -> Bool {
  now.relearn_dates == was.relearn_dates
    and (@has_pipe or now.setup.pipe == was.setup.pipe)
    and (@has_retired or now.setup.is_retired == was.setup.is_retired)
}

// Adds new nets and updates known ones. Those that aren't named stay as they are.
pub fn History.set_up(edit self, sheet: NetSheet) {
  // No liter comes or goes with a new sheet of nets.
  claim keeps_tanks(old @nets, @nets)

  // Nor does it change anything else that it has no column for.
  claim @repairs == old @repairs
  claim every id, was in old @nets { sheet.leaves_the_rest(was, @nets[id]) }

  var seen = Set<Text>()
  for setup in sheet.setups {
    if not seen.add(unicode.name_key(setup.name)) {
      fail Refused { reason: "{setup.name} is listed twice" }
    }

    if @find(setup.name) is some(id) {
      was = @nets[id].setup
      @nets[id].setup = Setup {
        ..setup,
        pipe: if sheet.has_pipe { setup.pipe } else { was.pipe },
        is_retired: if sheet.has_retired { setup.is_retired } else { was.is_retired },
      }
    } else {
      @nets.push(Net { setup, tank: Tank() })
    }
  }

  for net in @nets {
    if net.setup.pipe is some(pipe) and @find(pipe) is not none {
      fail Refused { reason: "{pipe} can't be the name of both a net and a pipe" }
    }
  }
}

// A reading, and the net that it belongs to.
pub data Entry { net: NetId, reading: Reading }

pub data Added { new: Int = 0, repeated: Int = 0, replaced: Int = 0 }

fn check_fits(name: Str, reading: Reading) {
  if reading.found > reading.capacity {
    fail Refused { reason: "{name}'s reading for {reading.date} is more than its tank holds" }
  }
}

spec fn History.holds(self, entry: Entry) -> Bool {
  entry.net < @nets.size and @nets[entry.net].tank.holds(entry.reading)
}

spec fn changed_only_by(was: Net, now: Net, id: Int, entries: [Entry], replace: Bool) -> Bool {
  now.setup == was.setup
    and now.relearn_dates == was.relearn_dates
    and every reading in now.tank.readings {
      was.tank.readings.has(reading)
        or any entry in entries { entry.net == id and tank.is_repeat(reading, entry.reading) }
    }
    and every reading in was.tank.readings {
      now.tank.readings.has(reading)
        or (replace
          and any entry in entries { entry.net == id and entry.reading.date == reading.date })
    }
}

// Adds the readings that aren't known yet. One that differs from what's known for its day is
// refused, unless `replace` is set.
pub fn History.add(edit self, entries: [Entry], replace: Bool = false) -> Added {
  claim @repairs == old @repairs and @nets.size == old @nets.size
  claim if succeeds {
    result.new + result.repeated + result.replaced == entries.size
  }

  // Each entry ends up in its own net's tank, which has at most one reading a day.
  claim if succeeds {
    every entry in entries { @holds(entry) }
  }

  // Nothing else is added, and nothing is lost but a reading that an entry corrects.
  claim if succeeds {
    every id, net in @nets { changed_only_by((old @nets)[id], net, id, entries, replace) }
  }

  // So adding a sheet again changes nothing.
  claim if every entry in entries { (old self).holds(entry) } {
    succeeds and result.repeated == entries.size and self == old self
  }

  var added = Added {}, seen = Set<(NetId, Date)>()
  for at, entry in entries {
    invariant every done in entries[..at] {
      @holds(done) and seen.has((done.net, done.reading.date))
    }

    invariant every id, each_net in @nets {
      changed_only_by((old @nets)[id], each_net, id, entries, replace)
    }

    invariant if every each_entry in entries { (old self).holds(each_entry) } {
      added.repeated == at and self == old self
    }

    spec earlier = @nets
    is_first_mention = seen.add((entry.net, entry.reading.date))
    match @nets[entry.net].add(entry.reading, is_first_mention, replace) {
      :added => added.new += 1
      :repeated => added.repeated += 1
      :conflict(_) => added.replaced += 1
    }

    prove changed_only_by((old @nets)[entry.net], earlier[entry.net], entry.net, entries, replace)
  }

  added
}

// A conflict is only returned once it has been corrected.
fn Net.add(edit self, reading: Reading, is_first_mention: Bool, replace: Bool) -> Recorded {
  claim if succeeds { @tank.holds(reading) }
  claim if (old @tank).holds(reading) { succeeds and result is :repeated and self == old self }

  // A reading for a new day is accepted if it fits in the tank, and only then.
  claim if (old @tank).readings.all(known => known.day() != reading.day()) {
    if reading.found <= reading.capacity { succeeds and result is :added } else { fails }
  }

  claim every now in @tank.readings {
    (old @tank).readings.has(now) or tank.is_repeat(now, reading)
  }

  claim every was in (old @tank).readings {
    @tank.readings.has(was) or (replace and is_first_mention and was.date == reading.date)
  }

  date = reading.date
  recorded = @tank.record(reading)
  match recorded {
    :added => check_fits(@setup.name, reading)
    :repeated => {}
    :conflict(_) if not is_first_mention => {
      fail Refused { reason: "{@setup.name} has two different readings for {date}" }
    }
    :conflict(_) if not replace => {
      fail Refused {
        reason: "{@setup.name} already has another reading for {date} (--replace corrects it)",
      }
    }
    :conflict(known) => {
      corrected = Reading { ..reading, capacity: known.capacity }
      check_fits(@setup.name, corrected)
      _ = @tank.forget(date)
      _ = @tank.record(corrected)
    }
  }

  recorded
}

pub fn History.forget_reading(edit self, name: Str, date: Date) {
  id = @id_of(name)
  if not @nets[id].tank.forget(date) { fail Refused { reason: "{name} has no reading for {date}" } }
}

// Recording the same repair again only replaces its note, if there's a new one.
pub fn History.add_repair(edit self, typed_place: Str, date: Date, note: Text?) {
  // Without a note, it changes no repair that's on record.
  claim if note is none {
    every repair in old @repairs { @repairs.has(repair) }
  }

  if @find_repair(typed_place, date) is some(at) {
    if note is some(new) { @repairs[at].note = new }
    return
  }

  var place: Name? = none, nets = List<Name>()
  for net in @nets {
    is_on_pipe = net.setup.is_on(typed_place) and not net.setup.is_retired
    if not is_on_pipe and not is_same_name(net.setup.name, typed_place) { continue }
    place = if is_on_pipe { net.setup.pipe } else { net.setup.name }
    nets.push(net.setup.name)
  }

  found = place else fail Refused { reason: "there's no net or pipe called {typed_place}" }
  @repairs.push(Repair { place: found, date, nets, note: note else "" })
  @repairs.sort_by(repair => repair.date)
}

fn History.find_repair(self, place: Str, date: Date) -> Size? {
  @repairs.find_where(repair => repair.date == date and is_same_name(repair.place, place))
}

pub fn History.forget_repair(edit self, place: Str, date: Date) {
  at = @find_repair(place, date) else fail Refused { reason: "{place} has no repair on {date}" }
  _ = @repairs.remove(at)
}

pub fn History.repairs_of(self, net: NetId) -> List<Repair> {
  @repairs.filter(repair => repair.covers(@nets[net]))
}

pub fn History.relearn(edit self, name: Str, date: Date) {
  id = @id_of(name)
  _ = @nets[id].relearn_dates.push_unique(date)
}

pub fn History.forget_relearn(edit self, name: Str, date: Date) {
  id = @id_of(name)
  edit dates = @nets[id].relearn_dates
  at = dates.find(date) else fail Refused { reason: "{name} wasn't relearned from {date}" }
  _ = dates.remove(at)
}
