// All that's saved: the nets, and what people wrote down about them.
//
// No conclusion is saved. Each run works them out afresh, so a late or corrected reading has the
// same effect as one that was right and on time.
import json { Json }
import time { Date }
import unicode
import ./tank { Reading, Tank }
import ./units { Day, Volume }

pub type Name = Text where is_name(it), "has to be a name that can be printed"

fn is_name(text: Str) -> Bool {
  not text.is_blank() and not text.chars.any(char => char.is_unsafe_to_print())
}

// A position on any grid. The range has room for UTM coordinates.
pub type Meters = Decimal(2) where -10_000_000 <= it <= 10_000_000

pub type Capacity = Volume where it > 0

// What the sheet of nets says about one.
pub data Setup {
  name: Name,
  x: Meters,
  y: Meters,
  capacity: Capacity,
  pipe: Name? = none,
  is_retired: Bool = false,
}

pub fn Setup.is_on(self, pipe: Str) -> Bool { @pipe is some(own) and is_same_name(own, pipe) }

pub data Net {
  setup: Setup,
  tank: Tank,
  relearn_dates: List<Date> = [],  // Its usual yield is learned afresh from each of these.
}

// A net's position in `History.nets`. Nets are never removed, so it stays valid.
pub type NetId = Size

// `place` is a net or a pipe, and `nets` are those that it served when the repair was recorded.
pub data Repair { place: Name, date: Date, nets: List<Name>, note: Text }

pub fn Repair.covers(self, net: Net) -> Bool {
  @nets.any(name => is_same_name(name, net.setup.name))
}

pub data History {
  nets: List<Net>,
  repairs: List<Repair> = [],  // In order of date.
}

pub History is Json { is_saved = true }

pub fn History.new() -> History { History { nets: [] } }

// A request that can't be met, with the reason to give the user.
pub data Refused { reason: Text }

// Catches a mistyped year. `today` is in UTC, so the user's own date may be a day ahead of it.
pub fn check_date(date: Date, today: Date) {
  if time.days_between(today, date) > 1 { fail Refused { reason: "{date} is in the future" } }
  if date.year < 1970 { fail Refused { reason: "{date} is before 1970" } }
}

pub fn is_same_name(a: Str, b: Str) -> Bool { unicode.name_key(a) == unicode.name_key(b) }

pub fn History.find(self, name: Str) -> NetId? {
  @nets.find_where(net => is_same_name(net.setup.name, name))
}

pub fn History.id_of(self, name: Str) -> NetId {
  @find(name) else fail Refused { reason: "there's no net called {name}" }
}

// The day of the latest reading.
pub fn History.latest_day(self) -> Day? {
  @nets.filter_map(net => net.tank.readings.last()?.day()).max()
}

// Adds new nets and updates known ones. Those that aren't named stay as they are.
pub fn History.set_up(edit self, setups: [Setup]) {
  var seen = Set<Text>()
  for setup in setups {
    if not seen.add(unicode.name_key(setup.name)) {
      fail Refused { reason: "{setup.name} is listed twice" }
    }

    if @find(setup.name) is some(id) {
      @nets[id].setup = setup
    } else {
      @nets.push(Net { setup, tank: Tank() })
    }
  }

  for net in @nets {
    if net.setup.pipe is some(pipe) and @find(pipe) is not none {
      fail Refused { reason: "{pipe} can't be the name of both a net and a pipe" }
    }
  }
}

// A reading, and the net that it belongs to.
pub data Entry { net: NetId, reading: Reading }

pub data Added { new: Int = 0, repeated: Int = 0, replaced: Int = 0 }

fn check_fits(name: Str, reading: Reading) {
  if reading.found > reading.capacity {
    fail Refused { reason: "{name}'s reading for {reading.date} is more than its tank holds" }
  }
}

// Adds the readings that aren't known yet. One that differs from what's known for its day is
// refused, unless `replace` is set.
pub fn History.add(edit self, entries: [Entry], replace: Bool = false) -> Added {
  var added = Added {}, seen = Set<(NetId, Date)>()
  for entry in entries {
    edit net = @nets[entry.net]
    date = entry.reading.date
    is_first_mention = seen.add((entry.net, date))
    match net.tank.record(entry.reading) {
      :added => {
        check_fits(net.setup.name, entry.reading)
        added.new += 1
      }
      :repeated => added.repeated += 1
      :conflict(_) if not is_first_mention => {
        fail Refused { reason: "{net.setup.name} has two different readings for {date}" }
      }
      :conflict(_) if not replace => {
        fail Refused {
          reason: "{net.setup.name} already has another reading for {date} (--replace corrects it)",
        }
      }
      :conflict(known) => {
        corrected = Reading { ..entry.reading, capacity: known.capacity }
        check_fits(net.setup.name, corrected)
        _ = net.tank.forget(date)
        _ = net.tank.record(corrected)
        added.replaced += 1
      }
    }
  }

  added
}

pub fn History.forget_reading(edit self, name: Str, date: Date) {
  id = @id_of(name)
  if not @nets[id].tank.forget(date) { fail Refused { reason: "{name} has no reading for {date}" } }
}

// Recording the same repair again only replaces its note.
pub fn History.add_repair(edit self, typed_place: Str, date: Date, note: Str) {
  if @find_repair(typed_place, date) is some(at) {
    @repairs[at].note = note
    return
  }

  var place: Name? = none, nets = List<Name>()
  for net in @nets {
    is_on_pipe = net.setup.is_on(typed_place) and not net.setup.is_retired
    if not is_on_pipe and not is_same_name(net.setup.name, typed_place) { continue }
    place = if is_on_pipe { net.setup.pipe } else { net.setup.name }
    nets.push(net.setup.name)
  }

  found = place else fail Refused { reason: "there's no net or pipe called {typed_place}" }
  @repairs.push(Repair { place: found, date, nets, note })
  @repairs.sort_by(repair => repair.date)
}

fn History.find_repair(self, place: Str, date: Date) -> Size? {
  @repairs.find_where(repair => repair.date == date and is_same_name(repair.place, place))
}

pub fn History.forget_repair(edit self, place: Str, date: Date) {
  at = @find_repair(place, date) else fail Refused { reason: "{place} has no repair on {date}" }
  _ = @repairs.remove(at)
}

pub fn History.repairs_of(self, net: NetId) -> List<Repair> {
  @repairs.filter(repair => repair.covers(@nets[net]))
}

pub fn History.relearn(edit self, name: Str, date: Date) {
  id = @id_of(name)
  _ = @nets[id].relearn_dates.push_unique(date)
}

pub fn History.forget_relearn(edit self, name: Str, date: Date) {
  id = @id_of(name)
  edit dates = @nets[id].relearn_dates
  at = dates.find(date) else fail Refused { reason: "{name} wasn't relearned from {date}" }
  _ = dates.remove(at)
}
