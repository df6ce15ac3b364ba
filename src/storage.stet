// Keeps the history in one JSON file.
import io
import json
import ./history { History, Refused }

pub fn load(path: Path) -> History {
  saved = io.read(path) catch io.Error { reason: :missing, .. } { fail no_history() }
  decode(saved)
}

// Saves the whole change or none of it, while other runs wait. Returns the new history.
pub fn change(
  path: Path,
  may_create: Bool = false,
  apply: fn(edit History) fails Refused,
) -> History {
  claim never uses files except [io.update]
  claim io.update.calls.size <= 1

  var changed = History()
  io.update(path, contents => {
    if contents is none and not may_create { fail no_history() }
    changed = if contents is some(saved) { decode(saved) } else { History() }
    apply(edit changed)
    json.encode(changed).into_bytes()
  })

  changed
}

fn no_history() -> Refused {
  Refused { reason: "there's no history yet: start one with `fogwatch nets FILE`" }
}

fn decode(saved: [u8]) -> History {
  json.decode_saved<History>(saved) catch cause {
    fail Refused { reason: "the history can't be read: {cause}" }
  }
}
