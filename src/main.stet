// The `chronicle` command.
import cli
import io
import system
import ./annals { Filter }
import ./archive { Archive }
import ./audit
import ./citation
import ./event { Event }
import ./feed
import ./invent
import ./load { BadLine, Loader, SkipPastEnd }
import ./scribe { Scribe }
import ./stone
import ./survey

// Nothing but `carve` changes the stone, so its claims cover the whole program.
claim never uses files except [
  files.read,
  io.open_to_write,
  io.File.lock,
  system.Disk.lock,
  io.File.sync,
  stone.Stone.carve,
]

// Records who held each castle on write-once tablets, and answers questions about any date.
type Command =
  | grant(stone: cli.File, date: Text, castle: Text, holder: Text, Mason)  // record a grant
  | forfeit(stone: cli.File, date: Text, castle: Text, Mason)              // record a forfeit
  // record a file of events, or standard input
  | load(stone: cli.File, events: cli.FileOrDash?, Load)
  // say who held a castle on a date, or at a year's end
  | who(stone: cli.File, date: Text, castle: Text, Reader)
  | realm(stone: cli.File, date: Text, Reader)  // list every castle that was held then
  | history(stone: cli.File, History)           // print the events, ready to load
  | status(stone: cli.File)                     // count the events and the tablets
  | invent(count: Size, Invention)              // print made-up events, ready to load

data Mason {
  faint_after: Size?,  // make the mason faint after carving this many bytes
}

data Load {
  batch: Positive = 10_000,  // carve and acknowledge this many events at a time
  skip: Size = 0,            // leave out this many of the input's events, to resume a load
  faint_after: Size?,        // make the mason faint after carving this many bytes
}

data Reader {
  count_reads: Bool,  // say how many tablets were read
}

data History {
  from: Text?,        // start on this date, or at a year's start
  to: Text?,          // stop after this date, or at a year's end
  castle: Text?,      // keep this castle's events
  holder: Text?,      // keep the events by which this holder gained or lost a castle
  count_reads: Bool,  // say how many tablets were read
}

data Invention {
  castles: Positive = 2000,  // how many castles there are
  seed: u32 = 1,             // another seed gives another history
}

type Positive = Int where it >= 1

Command is cli.Cli
Mason is cli.Cli { faint_after as "--faint-after BYTES" }
Load is cli.Cli { faint_after as "--faint-after BYTES" }
Reader is cli.Cli

History is cli.Cli {
  from as "--from DATE", to as "--to DATE", castle as "--castle NAME", holder as "--holder NAME"
}

Invention is cli.Cli

fn argument_name(argument: Str) -> event.Name { event.parse_name(system.raw_name_bytes(argument)) }

fn record(path: Path, happened: Event, mason: Mason) {
  var writer = scribe.open(stone.open_to_carve(path, mason.faint_after))
  writer.draft(happened)
  commit_and_acknowledge(edit writer)
}

fn load_events(path: Path, events: Path?, options: Load) {
  var input = feed.open(events)
  load.skip_byte_order_mark(edit input)  // This reads, so if the file can't be, no stone is made.
  if input.is_stream() {
    // A pipe is read before the stone is locked, so that a slow one doesn't keep readers waiting.
    text = input.read_all()
    var loader = start_load(path, options)
    loader.add_last(text, commit_and_acknowledge)
  } else {
    var loader = start_load(path, options)
    loader.add_file(edit input, commit_and_acknowledge)
  }
}

fn start_load(path: Path, options: Load) -> Loader {
  Loader(scribe.open(stone.open_to_carve(path, options.faint_after)), options.batch, options.skip)
}

fn commit_and_acknowledge(edit writer: Scribe) {
  claim before io.write_stdout(_) { Scribe.commit returned _ }

  if writer.events_drafted() == 0 { return }
  writer.commit()
  io.write_stdout("recorded through event {writer.events_committed()}\n")
}

// The answer is printed once the stone is closed, so that a slow pipe doesn't keep a writer
// waiting.
fn ask<T: Owned, E>(path: Path, reader: Reader, question: fn(edit Archive) -> T fails E) -> T {
  var opened = archive.open(stone.open_to_read(path))
  answer = question(edit opened)
  if reader.count_reads {
    io.print_error("read {opened.stone.tablets_read.with_noun("tablet", "tablets")}")
  }

  answer
}

fn who(path: Path, date: Str, castle: Str, reader: Reader) -> Text {
  (day, name) = (event.parse_year_or_date(date), argument_name(castle))
  ask(path, reader, (edit opened) => citation.line(citation.find(edit opened, name, day)))
}

fn realm(path: Path, date: Str, reader: Reader) -> List<u8> {
  day = event.parse_year_or_date(date)
  ask(path, reader, (edit opened) => opened.realm(day))
}

fn print_history(path: Path, options: History) {
  // It carves nothing, and prints no event until it has them all.
  claim stone.Stone.carve never called and io.open_to_write never called
  claim before io.with_stdout(_) { survey.history returned _ }

  filter = Filter(
    options.from.map(date => event.parse_start(date)),
    options.to.map(date => event.parse_year_or_date(date)),
    options.castle.map(name => argument_name(name)),
    options.holder.map(name => argument_name(name)),
  )

  (found, has_every_event) = ask(
    path,
    Reader { count_reads: options.count_reads },
    (edit opened) => {
      (survey.history(edit opened, filter), opened.register.summary.version.keeps_every_event())
    },
  )

  if not has_every_event {
    io.print_error("an earlier version began this stone, so only each day's outcome is given")
  }

  io.with_stdout(print => found.each_line(print))
}

fn status(path: Path) -> Text {
  var opened = stone.open_to_read(path)
  register = audit.open(edit opened)
  summary = register.summary
  var report = "events: {summary.events}\n"
  if summary.events > 0 { report.add("last date: {summary.last_date}\n") }
  report.add("tablets: {opened.tablet_count()}\n")
  if register.is_interrupted {
    report.add("the last sitting was interrupted, and doesn't count\n")
  }

  report
}

fn run(command: Command) {
  match command {
    :grant(file, date, castle, holder, mason) => {
      happened = Event {
        date: event.parse_date(date),
        castle: argument_name(castle),
        holder: argument_name(holder),
      }

      record(file.path(), happened, mason)
    }
    :forfeit(file, date, castle, mason) => {
      happened = Event { date: event.parse_date(date), castle: argument_name(castle), holder: none }
      record(file.path(), happened, mason)
    }
    :load(file, events, options) => {
      load_events(file.path(), if events is some(named) { named.path() } else { none }, options)
    }
    :who(file, date, castle, reader) => io.write_stdout(who(file.path(), date, castle, reader))
    :realm(file, date, reader) => io.write_stdout(realm(file.path(), date, reader))
    :history(file, options) => print_history(file.path(), options)
    :status(file) => io.write_stdout(status(file.path()))
    :invent(count, options) => io.with_stdout(print => {
      invent.each_event(count, options.castles, options.seed, happened => print(happened.line()))
    })
  }
}

table Exit | code: u8 {
  refused  | 1
  unusable | 2
  fainted  | 3
  damaged  | 4
}

fn report(exit: Exit, message: Str) -> u8 {
  io.report(exit.code, "chronicle: {system.unquoted_line(message)}")
}

fn main() -> u8 {
  command = cli.read<Command>("chronicle") catch e { return cli.report(e) }
  run(command) catch failure {
    return match failure {
      event.Mistake(mistake) => report(:refused, mistake.message)
      scribe.Refusal(refusal) => report(:refused, refusal.message())
      BadLine(line) => report(:refused, "line {line.number}: {line.message}")
      SkipPastEnd(past) => {
        events = past.events.with_noun("event", "events")
        report(:refused, "--skip {past.skip} is past the end of the input, which has {events}")
      }
      feed.InputChanged(_) => report(:unusable, "the input changed during the load")
      io.Error(error) => report(:unusable, "{error}")
      stone.Fainted(_) => report(:fainted, "the mason fainted")
      stone.Damaged(at) =>
        report(:damaged, "tablet {at.tablet} is damaged, or this isn't a chronicle")
      survey.Miscount(count) => {
        events = count.found.with_noun("event", "events")
        report(
          :damaged,
          "the stone is damaged: it has {events}, but its seal counts {count.sealed}",
        )
      }
      stone.NotBlank(at) => report(:damaged, "something else has carved near byte {at.position}")
    }
  }

  0
}
