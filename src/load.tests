// A load is compared with one that takes every line the plain way.
import random
import system { FakeDisk }
import ./feed
import ./samples { drawn_events }
import ./stone { Layout }

with Fs, Disk, FileInfo, FileControl = FakeDisk.new()

data Outcome {
  acknowledged: List<Size>,
  stopped_at: BadLine?,
  skipped_past: SkipPastEnd?,
  stone: List<u8>,
}

fn commit(edit writer: Scribe, edit acknowledged: List<Size>) {
  if writer.events_drafted() == 0 { return }
  writer.commit()
  acknowledged.push(writer.events_committed())
}

fn Loader.add_plainly<E>(edit self, text: [u8], commit: fn(edit Scribe) fails E) {
  pieces = text.split('\n').list()
  for line in pieces[..pieces.size - 1] { @add_line(concat([line, "\n"]), commit) }
  @add_last(pieces[pieces.size - 1], commit)
}

fn outcome(text: [u8], batch: Int, skip: Size, layout: Layout, is_plain: Bool) -> Outcome {
  (Fs.files["stone"], Fs.files["events"]) = ([], text)
  var loader = Loader(scribe.open(stone.open_to_carve("stone", if_fresh: layout)), batch, skip)
  var input = feed.open("events"), acknowledged = List<Size>(), stopped_at: BadLine? = none
  var skipped_past: SkipPastEnd? = none
  {
    {
      if is_plain {
        loader.add_plainly(text, (edit writer) => commit(edit writer, edit acknowledged))
      } else {
        loader.add_file(edit input, (edit writer) => commit(edit writer, edit acknowledged))
      }
    } catch BadLine(line) {
      stopped_at = line
    }
  } catch SkipPastEnd(past) {
    skipped_past = past
  }

  Outcome { acknowledged, stopped_at, skipped_past, stone: Fs.files["stone"] }
}

fn expect_same_load(text: [u8], batch: Int, skip: Size = 0) -> ignorable Outcome {
  layout = each(Layout.all)
  found = outcome(text, batch, skip, layout, is_plain: false)
  expect found == outcome(text, batch, skip, layout, is_plain: true)
  found
}

// Some lines end in CR LF, and some are empty.
fn text_of(events: [event.Event], seed: u8) -> Text {
  var rng = random.new(seed)
  events
    .map(happened => match rng.below(20) {
      0 => happened.line().replace("\n", "\r\n")
      1 => happened.line() + "\n"
      else => happened.line()
    })
    .join("")
}

test "a short load is the same as one that takes every line the plain way" (
  seed: u8,
  count: u8,
  castles: u8,
  batch: u8,
  skip: u8?,
) {
  events = drawn_events(seed, count, castles: 1 + Int(castles % 30), name_size: seed % 40)
  expect_same_load(text_of(events, seed), 1 + Int(batch), skip else 0)
}

test "a long load is the same as one that takes every line the plain way" {
  events = drawn_events(1, 6000, castles: each(5, 1500), name_size: each(0, 20, 36))
  expect expect_same_load(text_of(events, 1), each(700, 10_000)).acknowledged.last() == 6000
}

test "a bad line among good ones stops a load where it stops a plain one" {
  lines = drawn_events(1, 2000, castles: 5, name_size: 0).map(happened => happened.line())
  date = lines[1500].first_bytes(10)
  bad = each(
    "1066-01-01\tgrant\tc1\tearly\n",
    "{date}\tforfeit\tc9\n",
    "{date}\tgrant\tc1\th\n{date}\tforfeit\tc1\n{date}\tforfeit\tc1\n",
    "{date}\tgrant\tc1\t{"h".repeat(100_000)}\n",
    "{date}\tgrant\tc1\n",
  )

  text = lines[..1500].join("") + bad + lines[1500..].join("")
  expect expect_same_load(text, 400).stopped_at?.number == 1500 + bad.count("\n")
}

test "a skipped line may be anything, but the last line has to end" {
  text = "{"x".repeat(each(1, 20_000, 100_000))}\r\n1066-01-01\tgrant\tDover\tOdo"
  expect expect_same_load(text + "\n", 10, skip: 1).acknowledged == [1]

  cut_off = text + each("", "\r")
  expect expect_same_load(cut_off, 10, skip: 1).stopped_at?.number == 2
  skipped = expect_same_load(cut_off, 10, skip: 2)
  expect skipped.stopped_at is none and skipped.skipped_past is none
}
