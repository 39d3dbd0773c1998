// These tests run the real main on a simulated machine. They're grouped by subject, after the
// helpers and inputs that several groups share.
import random
import sim
import server/scenarios {
  CommandResult, check_all_or_nothing, check_concurrent, read_file, read_file_bytes, run_command,
  write_file,
}
import ./format { EarlierVersion, first_tablet_of, seal_size }
import ./replay { listing, plain_history, replay }
import ./samples { day, drawn_events }

fn with_tool(scene: fn()) {
  scenarios.run(main, autostart: false, files: [("diary", "Dear diary,\n")], scene)
}

fn expect_output(command: Str, stdout: Str, input: Str = "") {
  expect run_command(command, input) == CommandResult { stdout }
}

fn expect_error(command: Str, exit_code: u8, message: Str) {
  expect run_command(command) == CommandResult { exit_code, stderr: "chronicle: {message}\n" }
}

fn grant_dover() {
  expect_output("grant stone 1067-03-01 Dover 'Odo of Bayeux'", "recorded through event 1\n")
}

const tenures: List<Text> = [
  "1067-03-01\tgrant\tDover\tOdo of Bayeux\n",
  "1071-01-01\tgrant\tRichmond\tAlan\n",
  "1075-04-02\tgrant\tDover Priory\tHugh\n",
  "1080-01-01\tgrant\tRichmond\tAlan\n",
  "1082-06-01\tforfeit\tDover\n",
  "1084-02-29\tgrant\tDover\tHugh\n",
  "1086-09-09\tforfeit\tRichmond\n",
  "1086-09-09\tgrant\tRichmond\tAlan\n",
  "1088-12-31\tgrant\tDover\tGundulf\n",
  "1088-12-31\tgrant\tDover\tWilliam\n",
  "1090-05-05\tforfeit\tDover Priory\n",
]

const three_events =
  "1067-03-01\tgrant\tDover\tOdo\r\n\n1068-01-01\tgrant\tYork\tAlan\n1082-06-01\tforfeit\tDover\n"

const dover_line = "1067-03-01\tgrant\tDover\tOdo of Bayeux\n"
const richmond_line = "1070-01-01\tgrant\tRichmond\tAlan of Blackmere\n"
const no_newline = "it has no newline, so the input may have been cut off"

// Loads the input from a file, or through a pipe.
fn run_load(input: [u8], is_piped: Bool, options: Str = "") -> CommandResult {
  if is_piped { return run_command("load stone {options}", input) }
  write_file("events", input)
  run_command("load stone events {options}")
}

// It may be long enough to be read in several parts. Some lines end in CR LF, and some are empty.
fn drawn_input(seed: u8) -> (List<Event>, List<u8>) {
  var rng = random.new(seed), input = List<u8>()
  events = drawn_events(seed, [1, 4, 40, 1500][rng.below(4)], castles: 9, name_size: rng.below(40))
  for happened in events {
    input.extend(happened.line().replace("\n", ["\n", "\n", "\r\n", "\n\r\n"][rng.below(4)]))
  }

  (events, input)
}

fn expect_recorded(events: [Event]) {
  expect run_command("status stone").stdout.starts_with("events: {events.size}\n")
  expect run_command("realm stone 9999").stdout.bytes == listing(replay(events, day(100_000)))
}

// --- Grants, forfeits and lookups ---

test "grants and forfeits are looked up by year or by date" with scenarios {
  with_tool(() => {
    grant_dover()
    expect_output("grant stone 1067-12-31 Arundel Roger", "recorded through event 2\n")
    expect_output("forfeit stone 1082-06-01 Dover", "recorded through event 3\n")

    expect_output("who stone 1066 Dover", "nobody\n")
    expect_output(
      "who stone 1082-05-31 Dover",
      "Odo of Bayeux, since 1067-03-01, until 1082-06-01\n",
    )
    expect_output("who stone 1082-06-01 Dover", "nobody\n")
    expect_output("who stone 1070 Camelot", "nobody\n")
    expect_output("realm stone 1066", "")
    expect_output(
      "realm stone 1067",
      "Arundel\tRoger\t1067-12-31\nDover\tOdo of Bayeux\t1067-03-01\n",
    )
    expect_output("status stone", "events: 3\nlast date: 1082-06-01\ntablets: 2\n")
    expect run_command("who stone 1066 Dover --count-reads").stderr == "read 3 tablets\n"
  })
}

test "who says when a tenure ended, whichever version began the stone" with scenarios {
  earlier: EarlierVersion? = each(none, :before_ledger, :with_ledger)
  layout = each(stone.Layout.all)
  with_tool(() => {
    if earlier is some(version) { write_file("stone", first_tablet_of(version, layout)) }
    expect_output("load stone", "recorded through event 11\n", tenures.join(""))
    expect_output("who stone 1070 Dover", "Odo of Bayeux, since 1067-03-01, until 1082-06-01\n")
    expect_output("who stone 1082-06-01 Dover", "nobody\n")
    expect_output("who stone 1088-12-30 Dover", "Hugh, since 1084-02-29, until 1088-12-31\n")
    expect_output("who stone 1088 Dover", "William, since 1088-12-31\n")
    expect_output("who stone 1079 Richmond", "Alan, since 1071-01-01, until 1080-01-01\n")
    expect_output("who stone 1080-01-01 Richmond", "Alan, since 1080-01-01, until 1086-09-09\n")
    expect_output("who stone 1086-09-09 Richmond", "Alan, since 1086-09-09\n")
  })
}

test "a chronicle may run from the first date to the last, and go on after refusals"
    with scenarios {
  with_tool(() => {
    expect_output("grant stone 0000-01-01 Dover Odo", "recorded through event 1\n")
    expect_error("grant stone 1066-01-01 'York ' Alan", 1, event.Mistake.bad_name.message)
    expect_error(
      "forfeit stone 9999-12-31 dover",
      1,
      "nobody holds that castle, so it can't be forfeited",
    )
    expect_output("forfeit stone 9999-12-31 Dover", "recorded through event 2\n")

    input = "9999-12-31\tgrant\tDover\tHugh\n\n9999-12-30\tgrant\tYork\tAlan\n9999-12-31\tgrant\tYork\tAlan\n"
    expect run_command("load stone", input) == CommandResult {
      exit_code: 1,
      stdout: "recorded through event 3\n",
      stderr: "chronicle: line 3: events go in date order, and the last one was on 9999-12-31\n",
    }

    expect run_command("who stone 0 Dover --count-reads") == CommandResult {
      stdout: "Odo, since 0000-01-01, until 9999-12-31\n",
      stderr: "read 3 tablets\n",
    }
  })
}

// --- Refusals, and files that aren't stone ---

test "each failure has its message and exit code" with scenarios {
  with_tool(() => {
    expect_error("who stone 1066 Dover", 2, "\"stone\": no such file or folder")
    grant_dover()
    expect_error("grant stone 1067 York Alan", 1, "expected a real date, such as 1066-10-14")
    expect_error("grant stone 1067-03-01 York ''", 1, event.Mistake.bad_name.message)
    expect_error("realm stone soon", 1, event.Mistake.bad_year_or_date.message)
    expect_error(
      "forfeit stone 1070-01-01 York",
      1,
      "nobody holds that castle, so it can't be forfeited",
    )
    expect_error(
      "forfeit stone 1067-02-28 Dover",
      1,
      "events go in date order, and the last one was on 1067-03-01",
    )
    expect_error(
      "grant diary 1067-03-01 York Alan",
      4,
      "tablet 0 is damaged, or this isn't a chronicle",
    )
    expect read_file("diary") == "Dear diary,\n"
    expect run_command("grant stone").exit_code == 2
  })
}

test "a question about a missing stone doesn't create it" with scenarios {
  with_tool(() => {
    expect_error("realm missing.stone 1066", 2, "\"missing.stone\": no such file or folder")
    expect read_file("missing.stone") is none
  })
}

test "a short file that resembles a faint isn't carved on" with scenarios {
  contents = each("é", "\0\0\0 hello")
  with_tool(() => {
    write_file("other", contents)
    expect_error(
      "grant other 1067-03-01 York Alan",
      4,
      "tablet 0 is damaged, or this isn't a chronicle",
    )
    expect read_file("other") == contents
  })
}

// --- A load's lines and batches ---

test "a load is acknowledged a batch at a time" with scenarios {
  with_tool(() => {
    expect_output("load stone", "")
    expect_output("status stone", "events: 0\ntablets: 0\n")
    expect_output(
      "load stone --batch 2",
      "recorded through event 2\nrecorded through event 3\n",
      three_events,
    )
    expect_output("realm stone 1090", "York\tAlan\t1068-01-01\n")
  })
}

test "a load stops at a bad line, and keeps the events before it" with scenarios {
  (line, message) = each(
    ("1090-01-01\tforfeit\tDover", "nobody holds that castle, so it can't be forfeited"),
    ("1090-13-01\tforfeit\tYork", "expected a real date, such as 1066-10-14"),
  )

  with_tool(() => {
    expect run_command("load stone -", "{three_events}{line}\n1091-01-01\tforfeit\tYork\n")
      == CommandResult {
        exit_code: 1,
        stdout: "recorded through event 3\n",
        stderr: "chronicle: line 5: {message}\n",
      }

    expect_output("realm stone 1100", "York\tAlan\t1068-01-01\n")
  })
}

test "an invented history loads" with scenarios {
  with_tool(() => {
    expect_output(
      "load stone",
      "recorded through event 500\n",
      run_command("invent 500 --castles 30").stdout,
    )
    expect run_command("invent 5 --castles 0").exit_code == 2
  })
}

test "a last line with no newline isn't recorded" with scenarios {
  (is_piped, holder) = (each(false, true), each("Alan of Bla", "Alan of Blackmere\r"))
  with_tool(() => {
    input = "{dover_line}1070-01-01\tgrant\tRichmond\t{holder}"
    stderr = "chronicle: line 2: {no_newline}\n"
    expect run_load(input, is_piped)
      == CommandResult { exit_code: 1, stdout: "recorded through event 1\n", stderr }
    expect run_load(input, is_piped, "--skip 1") == CommandResult { exit_code: 1, stderr }
    expect_output("who stone 1100 Richmond", "nobody\n")

    expect run_load(dover_line + richmond_line, is_piped, "--skip 1")
      == CommandResult { stdout: "recorded through event 2\n" }
    expect_output(
      "realm stone 1100",
      "Dover\tOdo of Bayeux\t1067-03-01\nRichmond\tAlan of Blackmere\t1070-01-01\n",
    )
  })
}

// Counts the lines that aren't empty, among those that end.
fn whole_events_in(input: [u8]) -> Size {
  pieces = input.split('\n').list()
  pieces[..pieces.size - 1].count(line => not line.is_empty() and line != "\r".bytes)
}

test "wherever its input is cut off, a load records just the lines that end" (
  seed: u8,
  cut: u16,
  is_piped: Bool,
) with scenarios {
  (events, whole) = drawn_input(seed)
  input = whole[..whole.size - Int(cut) % (whole.size + 1)]
  with_tool(() => {
    loaded = run_load(input, is_piped)
    expect_recorded(events[..whole_events_in(input)])
    if input.is_empty() or input.ends_with("\n") {
      expect loaded.exit_code == 0 and loaded.stderr == ""
    } else {
      number = input.count(byte => byte == '\n') + 1
      expect loaded.exit_code == 1 and loaded.stderr == "chronicle: line {number}: {no_newline}\n"
    }
  })
}

// --- Resuming a load with --skip ---

test "an interrupted load can be resumed" with scenarios {
  with_tool(() => {
    expect run_command("load stone --batch 1 --faint-after 200", three_events) == CommandResult {
      exit_code: 3,
      stdout: "recorded through event 1\n",
      stderr: "chronicle: the mason fainted\n",
    }

    expect_output("load stone --skip 1", "recorded through event 3\n", three_events)
    expect_output("realm stone 1070", "Dover\tOdo\t1067-03-01\nYork\tAlan\t1068-01-01\n")
  })
}

test "--skip counts the input's events, and not those that were there before" with scenarios {
  with_tool(() => {
    grant_dover()
    expect run_command("load stone --batch 1 --faint-after 130", three_events).stdout
      == "recorded through event 2\n"

    expect_output("load stone --skip 1", "recorded through event 4\n", three_events)
    expect_output("who stone 1070 York", "Alan, since 1068-01-01\n")
  })
}

fn past_the_end(skip: Size, events: Str) -> CommandResult {
  stderr = "chronicle: --skip {skip} is past the end of the input, which has {events}\n"
  CommandResult { exit_code: 1, stderr }
}

test "--skip may leave out all of the input's events, but no more" with scenarios {
  is_piped = each(false, true)
  with_tool(() => {
    input = "{dover_line}\n{richmond_line}\n"
    expect run_load(input, is_piped, "--skip 5") == past_the_end(5, "2 events")
    expect run_load(input, is_piped, "--skip 3") == past_the_end(3, "2 events")
    expect run_load(input, is_piped, "--skip 2") == CommandResult {}
    expect run_load(dover_line, is_piped, "--skip 2") == past_the_end(2, "1 event")
    expect run_load("", is_piped, "--skip 1") == past_the_end(1, "0 events")

    // A line that's left out isn't examined.
    expect run_load("nonsense\nwith no newline", is_piped, "--skip 2") == CommandResult {}
    expect_recorded([])
  })
}

test "a load succeeds just if each event that it's asked to skip or record is there" (
  seed: u8,
  from_the_end: i8,
  is_piped: Bool,
) with scenarios {
  (events, input) = drawn_input(seed)
  skip = max(events.size + from_the_end, 0)
  with_tool(() => {
    skipped = events.first_items(skip)
    expect run_load(skipped.map(happened => happened.line()).join(""), is_piped).exit_code == 0

    loaded = run_load(input, is_piped, "--skip {skip}")
    expect_recorded(events)
    expect loaded
      == if skip > events.size {
        past_the_end(skip, events.size.with_noun("event", "events"))
      } else if skip == events.size {
        CommandResult {}
      } else {
        CommandResult { stdout: "recorded through event {events.size}\n" }
      }
  })
}

// --- A byte-order mark ---

const byte_order_mark = "\u{feff}"

test "a byte-order mark is ignored at the very start of a load, and nowhere else" with scenarios {
  is_piped = each(false, true)
  bad_date = "expected a real date, such as 1066-10-14"
  with_tool(() => {
    expect run_load(byte_order_mark, is_piped) == CommandResult {}
    expect run_load(byte_order_mark.repeat(2) + dover_line, is_piped)
      == CommandResult { exit_code: 1, stderr: "chronicle: line 1: {bad_date}\n" }
    expect run_load("{byte_order_mark}{dover_line}{byte_order_mark}{richmond_line}", is_piped)
      == CommandResult {
        exit_code: 1,
        stdout: "recorded through event 1\n",
        stderr: "chronicle: line 2: {bad_date}\n",
      }

    expect run_load("{byte_order_mark}\n{dover_line}{richmond_line}", is_piped, "--skip 1")
      == CommandResult { stdout: "recorded through event 2\n" }
  })
}

test "a file that a spreadsheet saved loads as far as its last newline" with scenarios {
  saved = (dover_line + richmond_line).replace("\n", "\r\n")
  with_tool(() => {
    expect run_load("{byte_order_mark}{saved}1082-06-01\tforfeit\tDover", is_piped: false)
      == CommandResult {
        exit_code: 1,
        stdout: "recorded through event 2\n",
        stderr: "chronicle: line 3: {no_newline}\n",
      }
  })
}

test "any input loads after a byte-order mark just as it does without one" (
  seed: u8,
  size: u16?,
  is_piped: Bool,
) with scenarios {
  (first_line, skip) = (["", "\r\n", "nonsense\n"][seed % 3], seed / 3 % 3)
  whole = concat([first_line, drawn_input(seed).1])
  input = whole.first_items(size else whole.size)
  with_tool(() => {
    unmarked = (run_load(input, is_piped, "--skip {skip}"), read_file_bytes("stone"))
    write_file("stone", "")
    marked = run_load(concat([byte_order_mark, input]), is_piped, "--skip {skip}")
    expect (marked, read_file_bytes("stone")) == unmarked
  })
}

// --- An input that changes during a load ---

// Loads the file, and rewrites it just before one of the load's file operations. Returns none if
// the load ended before that.
fn load_while_rewriting(options: Str, operation: Int, rewritten: [u8]) -> CommandResult? {
  (loaded, rewrite) = sim.pause_at_file_operation(
    operation,
    1m,
    () => run_command("load stone events {options}"),
    _ => write_file("events", rewritten),
  )

  if rewrite is none { none } else { loaded }
}

const input_changed = "chronicle: the input changed during the load\n"

test "a load stops if its input is rewritten, and records no line that it never held"
    with scenarios {
  lines = List.filled_by(8000, at => "{1001 + at}-01-01\tgrant\tDover\tWilliam\n").join("")
  with_tool(() => {
    write_file("events", lines)
    rewritten = lines.replace("William\n1002", "Williams\n1002")
    loaded = load_while_rewriting("--batch 1", 60, rewritten) else panic("it has more operations")
    expect_output("history stone --castle Doverr", "")
    expect loaded.exit_code == 2 and loaded.stderr == input_changed

    acknowledged = loaded.stdout.count("\n")
    expect acknowledged > 0
    expect_output("history stone", lines.lines()[..acknowledged].join("\n") + "\n")
  })
}

test "however and whenever its file changes, a load records only what the file held at the start" (
  seed: u16,
) with scenarios {
  set_time_limit(120s)
  var rng = random.new(seed)
  events = drawn_events(u8.wrap(seed), [20, 700][rng.below(2)], castles: 9, name_size: 120)
  original = events.map(happened => happened.line()).join("").into_bytes()
  (at, skip) = (rng.below(original.size), rng.below(2) * rng.below(events.size))
  rewritten = match rng.below(4) {
    0 => concat([original[..at], "x", original[at..]])
    1 => original.replace(".", ",")
    2 => copy original[..at]
    else => concat([original, events[events.size - 1].line()])
  }

  options = "--skip {skip} --batch {(events.size / (1 + rng.below(5))).clamp(1, 1000)}"
  operation = 1 + rng.below(60)
  with_tool(() => {
    _ = run_load(events[..skip].map(happened => happened.line()).join(""), is_piped: true)
    start = read_file_bytes("stone") else panic("a load makes its stone")

    // A change that comes before the load has looked at the file is no change.
    write_file("events", rewritten)
    unchanged = (run_command("load stone events {options}"), read_file_bytes("stone"))

    write_file("stone", start)
    write_file("events", original)
    loaded = load_while_rewriting(options, operation, rewritten) else return
    if operation <= 3 and (loaded, read_file_bytes("stone")) == unchanged { return }

    // If the last batch was being carved by then, the load may finish.
    count = loaded.stdout.lines().last()?.cut_last(' ').1?.to_int() else skip
    if count < events.size or loaded.exit_code != 0 {
      expect loaded.exit_code == 2 and loaded.stderr == input_changed
    }

    expected = plain_history(events[..count]).map(happened => happened.line()).join("")
    expect_output("history stone", expected)
  })
}

// --- Histories ---

const odos_fall: List<Text> = [
  "1067-03-01\tgrant\tRochester\tOdo\n",
  "1067-03-01\tgrant\tDover\tOdo\n",
  "1071-01-01\tgrant\tRichmond\tAlan\n",
  "1071-01-01\tgrant\tRichmond\tAlan\n",
  "1082-01-01\tforfeit\tDover\n",
  "1082-01-01\tgrant\tÉvreux\tOdo\n",
  "1082-01-01\tgrant\tDover\tHugh\n",
  "1082-01-01\tforfeit\tÉvreux\n",
  "1082-01-01\tgrant\tYork\tOdo the Younger\n",
  "1088-12-31\tgrant\tRochester\tGundulf\n",
  "1088-12-31\tgrant\tDover\tAlan\n",
  "1089-01-01\tforfeit\tRochester\n",
  "1089-01-01\tforfeit\tDover\n",
]

fn expect_lines(options: Str, numbers: [Int]) {
  expect_output("history stone {options}", numbers.map(number => odos_fall[number]).join(""))
}

test "a history is narrowed by span, castle or holder" with scenarios {
  with_tool(() => {
    expect_output(
      "load stone --batch 6",
      "recorded through event 6\nrecorded through event 12\nrecorded through event 13\n",
      odos_fall.join(""),
    )

    carved = read_file_bytes("stone")
    expect_lines("", [1, 0, 2, 3, 4, 6, 8, 5, 7, 10, 9, 12, 11])
    expect_lines("--castle Dover --from 1082 --to 1088", [4, 6, 10])
    expect_lines("--holder Odo --from 1070", [4, 5, 7, 9])
    expect_lines("--holder Hugh --castle Dover --from 1088-12-31 --to 1088-12-31", [10])
    expect_lines("--to 1071-01-01", [1, 0, 2, 3])
    expect_lines("--castle dover", [])
    expect_error("history stone --from 1089 --to 1088-12-31", 1, "--from is after --to")
    expect run_command("history stone --count-reads").stderr == "read 3 tablets\n"
    expect read_file_bytes("stone") == carved
  })
}

test "a history of blank stone is empty, and one that fails prints no events" with scenarios {
  with_tool(() => {
    expect_error("history stone", 2, "\"stone\": no such file or folder")
    expect_error("history diary", 4, "tablet 0 is damaged, or this isn't a chronicle")
    write_file("stone", "")
    expect_output("history stone", "")

    grant_dover()
    expect_error("history stone --from soon", 1, event.Mistake.bad_year_or_date.message)
    expect_error("history stone --to 1067-02-29", 1, event.Mistake.bad_year_or_date.message)
    expect_error("history stone --castle ' Dover'", 1, event.Mistake.bad_name.message)
    expect_error("history stone --holder ''", 1, event.Mistake.bad_name.message)

    before = read_file_bytes("stone") else panic("there's a stone")
    expect_output("grant stone 1070-01-01 Dover Hugh", "recorded through event 2\n")
    after = read_file_bytes("stone") else panic("there's a stone")
    write_file("stone", after.replace("Hugh", "\0ugh"))
    expect_error("history stone", 4, "tablet 1 is damaged, or this isn't a chronicle")

    // The leaf loses its last inscription whole.
    leaf_at = stone.Layout.large.tablet_size
    write_file("stone", concat([after[..leaf_at], before[leaf_at..]]))
    expect_error("history stone", 4, "the stone is damaged: it has 1 event, but its seal counts 2")
  })
}

test "on stone that an earlier version began, a history says what it leaves out" with scenarios {
  (layout, version) = (each(stone.Layout.all), each(EarlierVersion.all))
  with_tool(() => {
    write_file("stone", first_tablet_of(version, layout))
    expect_output("load stone", "recorded through event 13\n", odos_fall.join(""))
    expect run_command("history stone --from 1071 --to 1082") == CommandResult {
      stdout: odos_fall[3] + odos_fall[6] + odos_fall[8],
      stderr: "an earlier version began this stone, so only each day's outcome is given\n",
    }
  })
}

// --- Faints ---

test "a faint isn't acknowledged, and the next event carries on" with scenarios {
  with_tool(() => {
    grant_dover()
    expect_error("forfeit stone 1082-06-01 Dover --faint-after 70", 3, "the mason fainted")
    expect_output(
      "status stone",
      "events: 1\nlast date: 1067-03-01\ntablets: 2\nthe last sitting was interrupted, and doesn't count\n",
    )
    expect_output("grant stone 1070-01-01 York Alan", "recorded through event 2\n")
    expect_output("who stone 1090 Dover", "Odo of Bayeux, since 1067-03-01\n")
  })
}

test "two faints in a row are still just faints" with scenarios {
  with_tool(() => {
    write_file("events", tenures[..3].join(""))
    expect_output(
      "load stone events --batch 2",
      "recorded through event 2\nrecorded through event 3\n",
    )
    lost =
      "1082-06-01\tforfeit\tDover\n1084-02-29\tgrant\tDover\tHugh\n1086-09-09\tforfeit\tRichmond\n"
    expect run_command("load stone --faint-after 100", lost)
      == CommandResult { exit_code: 3, stderr: "chronicle: the mason fainted\n" }
    expect_output(
      "status stone",
      "events: 3\nlast date: 1075-04-02\ntablets: 2\nthe last sitting was interrupted, and doesn't count\n",
    )

    command = "grant stone 1080-01-01 Richmond Stephen"
    expect_error("{command} --faint-after 60", 3, "the mason fainted")
    expect_output("who stone 1083 Dover", "Odo of Bayeux, since 1067-03-01\n")
    expect_output(command, "recorded through event 4\n")
  })
}

test "a faint on a file of zeros leaves it blank stone" with scenarios {
  size = each(16, 61_440, 126_976)
  with_tool(() => {
    write_file("stone", List.filled(size, u8(0)))
    expect_error("grant stone 1066-01-01 Dover Odo --faint-after 5", 3, "the mason fainted")
    expect_output("who stone 1066 Dover", "nobody\n")
    expect_output("grant stone 1066-01-01 Dover Odo", "recorded through event 1\n")
  })
}

// --- Kills, power cuts and commands at the same time ---

// Given a failed sync and a power cut together, `check_all_or_nothing` demands that the unsaved
// bytes be cut off, which stone doesn't allow. So it gets those faults one at a time, and
// faints.tests tries them together.
fn check_faults(command: Str, input: Str = "") {
  left_out: sim.FaultKind = each(:error, :power_loss)
  with_tool(() => {
    grant_dover()
    reads: List<Text> = [
      "realm stone 1069",
      "realm stone 1070",
      "realm stone 1090",
      "history stone",
      "who stone 1069 Dover",
    ]
    check_all_or_nothing(command, input, reads, except: [left_out], ignored_files: ["stone"])
  })
}

test "a kill, a power cut or a failing disk leaves a grant wholly present or absent"
    with scenarios {
  check_faults("grant stone 1070-01-01 York Alan")
}

test "a kill, a power cut or a failing disk leaves a large batch wholly present or absent"
    with scenarios {
  lines = List.filled_by(20, i => "1070-01-01\tgrant\t{i.zero_pad(250)}\tAlan\n")
  check_faults("load stone", lines.join(""))
}

table Concurrent | arguments: Str {
  grant          | "grant stone 1070-01-01 Dover Hugh"
  forfeit        | "forfeit stone 1070-01-01 Dover"
  who            | "who stone 1069 Dover"
  realm          | "realm stone 1070"
  history        | "history stone"
}

test "two commands at once act as if one ran after the other" with scenarios {
  (first, second) = (each(Concurrent.all), each(Concurrent.all))
  with_tool(() => {
    grant_dover()
    check_concurrent(first.arguments, second.arguments, reads: ["realm stone 1070", "status stone"])
  })
}

// --- Lost marks and lost seals ---

// Dover goes to H1001 on the first day of 1001, and so on yearly.
fn yearly_grants(last_year: Int) -> Text {
  List.filled_by(last_year - 1000, at => "{1001 + at}-01-01\tgrant\tDover\tH{1001 + at}\n").join("")
}

fn grant_yearly(last_year: Int) {
  expect run_command("load stone --batch 1", yearly_grants(last_year)).exit_code == 0
}

fn lose_marks(from: Size, to: Size) {
  var carved = read_file_bytes("stone") else panic("there's a stone")
  carved[from..to].fill(0)
  write_file("stone", carved)
}

fn expect_damage(command: Str) {
  before = read_file_bytes("stone")
  found = run_command(command)
  expect found.exit_code == 4 and found.stdout == "" and read_file_bytes("stone") == before
}

test "a mark that's lost after a faint was mended is reported" with scenarios {
  with_tool(() => {
    expect_output("grant stone 1067-03-01 Dover Odo", "recorded through event 1\n")
    expect_output("grant stone 1070-01-01 Dover Hugh", "recorded through event 2\n")
    expect_output("grant stone 1080-01-01 Dover Ralph", "recorded through event 3\n")
    expect_error("grant stone 1090-01-01 Dover William --faint-after 45", 3, "the mason fainted")
    expect_output("grant stone 1090-01-01 Dover William", "recorded through event 4\n")
    expect_output("who stone 1075 Dover", "Hugh, since 1070-01-01, until 1080-01-01\n")

    carved = read_file_bytes("stone") else panic("there's a stone")
    write_file("stone", carved.replace("Hugh", "\0ugh"))
    expect_error("who stone 1075 Dover", 4, "tablet 2 is damaged, or this isn't a chronicle")
    expect_error("realm stone 1075", 4, "tablet 2 is damaged, or this isn't a chronicle")
  })
}

test "a faint doesn't hide a mark that a retired leaf has lost" with scenarios {
  with_tool(() => {
    expect_output("load stone", "recorded through event 8000\n", yearly_grants(9000))
    lose_marks(75_536, 75_537)
    damaged = "tablet 1 is damaged, or this isn't a chronicle"
    expect_error("who stone 3000 Dover", 4, damaged)

    expect_error(
      "grant stone 9001-01-01 York Alan --faint-after {seal_size}",
      3,
      "the mason fainted",
    )
    expect_error("who stone 3000 Dover", 4, damaged)
    expect_error("realm stone 3000", 4, damaged)
    expect_error("history stone --from 3000 --to 3999", 4, damaged)
    expect_output("who stone 9001 Dover", "H9000, since 9000-01-01\n")
  })
}

test "a register that loses many seals doesn't pass for a faint" with scenarios {
  from = each(4096, 4608, 5120, 5632, 6144)
  with_tool(() => {
    grant_yearly(1100)
    lose_marks(from, 8192)
    expect_damage("who stone 1100 Dover")
    expect_damage("realm stone 1100")
    expect_damage("history stone")
    expect_damage("status stone")
    expect_damage("grant stone 1101-01-01 York Alan")
  })
}

test "a later register that's lost whole is reported, and doesn't lower the count" with scenarios {
  with_tool(() => {
    write_file("stone", first_tablet_of(:with_ledger, :small))
    grant_yearly(1070)
    expect_output("status stone", "events: 70\nlast date: 1070-01-01\ntablets: 4\n")
    lose_marks(3 * 4096, 4 * 4096)
    expect_damage("status stone")
    expect_damage("who stone 1100 Dover")
    expect_damage("grant stone 1101-01-01 York Alan")
  })
}
