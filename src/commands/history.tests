// Tests of the history file, which all commands share.
import server/scenarios { read_file, run_command, write_file }
import /src/main { refusal }
import ./sites { with_loma, with_site }

test "a missing or damaged history isn't taken for an empty one" with scenarios {
  with_site(() => {
    expect run_command("--history other.json {each("totals", "add one.csv")}")
      == refusal("there's no history yet: start one with `fogwatch nets FILE`")
    write_file("fogwatch.json", "[")
    expect run_command("nets nets.csv").stderr.starts_with("fogwatch: the history can't be read")
    expect read_file("fogwatch.json") == "["
  })
}

test "a history under another name isn't found without --history" with scenarios {
  with_loma(() => {
    expect run_command("totals")
      == refusal("there's no history yet: start one with `fogwatch nets FILE`")
  })
}
