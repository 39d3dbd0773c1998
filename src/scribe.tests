import random
import system { FakeDisk }
import ./format { EarlierVersion, seal_size }
import ./harness {
  begin_as_earlier_version, expect_replay_of, height, record, reopen, try_to_record,
}
import ./plain
import ./samples { day, drawn_events, forfeit, grant }

with Fs, Disk, FileInfo, FileControl = FakeDisk.new()

type Count = Int where 0 <= it <= 120
type FewOrMany = Int where 1 <= it <= 60

test "answers match a plain replay" (
  seed: u8,
  count: Count,
  castles: FewOrMany,
  per_sitting: FewOrMany,
  name_size: u8,
  layout: stone.Layout,
) {
  events = drawn_events(seed, count, castles, name_size)
  record(events[..count / 2], per_sitting, layout: layout)
  record(events[count / 2..], per_sitting, layout: if layout is :small { :large } else { :small })
  expect_replay_of(events, stride: 7)
  expect count < 2 or reopen().stone.layout == layout  // It keeps the one that it was begun in.
}

fn record_plainly(events: [Event], per_sitting: Size, faint_after: Size) {
  var writer = plain.open(stone.open_to_carve("plain", faint_after, :small))
  for sitting in events.chunks(per_sitting) {
    for happened in sitting { writer.draft(happened) }
    writer.commit()
  }
}

// Records the events in several runs, some of which end in a faint, both ways.
fn expect_same_stone(events: [Event], per_sitting: Size, seed: u8) {
  var rng = random.new(seed), count = 0
  while count < events.size {
    run = events[count..].first_items(1 + rng.below(events.size))
    strength = if rng.below(2) == 0 { rng.below(100 * run.size) } else { 1 << 40 }
    _ = try_to_record(run, strength, per_sitting)
    record_plainly(run, per_sitting, strength) catch stone.Fainted {} {}
    expect Fs.files["stone"] == Fs.files["plain"]
    count = reopen().register.summary.events
  }
}

test "the stone is byte for byte the plain writer's" (
  seed: u8,
  count: Count,
  castles: FewOrMany,
  per_sitting: FewOrMany,
  name_size: u8,
  earlier: EarlierVersion?,
) {
  if earlier is some(version) {
    begin_as_earlier_version("stone", :small, version)
    begin_as_earlier_version("plain", :small, version)
  }

  expect_same_stone(drawn_events(seed, count, castles, name_size), per_sitting, seed)
}

test "the stone is the plain writer's in a long history" {
  events = drawn_events(4, 2000, castles: each(3, 300, 3000), name_size: each(0, 21, 255))
  expect_same_stone(events, per_sitting: 150, seed: each(1, 2))
}

test "the stone is the plain writer's when most castles are forfeited, and some are granted again" {
  var events = List<Event>()
  for i in 0..3000 {
    events.push(grant(i, "c{i * 7 % 1000}", "h"))
    if i % 50 != 0 { events.push(forfeit(i, "c{i * 7 % 1000}")) }
  }

  expect_same_stone(events, per_sitting: 500, seed: 1)
}

test "answers match a plain replay in a deep tree" {
  events = drawn_events(1, 900, castles: each(30, 200), name_size: 255)
  record(events, per_sitting: each(1, 37))
  expect height() >= 3
  expect_replay_of(events, stride: 11)
}

test "answers match a plain replay if names are of any size, and some begin with others" (
  seed: u8,
  layout: stone.Layout,
) {
  set_time_limit(120s)
  var rng = random.new(seed)
  events = List.filled_by(600, i => {
    letter = ["!", "A", "B", "a", "z", "~", "é", "城"][rng.below(8)]
    size = [1, 1, 2, 8, 16, 17, 20, 21, 85][rng.below(9)]
    grant(i / 3, letter.repeat(size), "{i}".pad_end(255, 'h'))
  })

  record(events, per_sitting: 45, layout: layout)
  expect height() >= 2
  expect_replay_of(events, stride: 7)
}

test "answers match a plain replay on large tablets, over several runs" {
  events = drawn_events(1, 6000, castles: each(3, 400, 5000), name_size: each(12, 255))
  for run in events.chunks(2100) { record(run, per_sitting: 500, layout: :large) }
  expect height() == 2 and reopen().stone.layout == :large
  expect_replay_of(events, stride: 1201)
}

test "answers match a plain replay in a deep tree of large tablets" {
  events = List.filled_by(16_000, i => grant(i, (i * 7919 % 15_000).zero_pad(255), i.zero_pad(255)))
  record(events, per_sitting: 5000, layout: :large)
  expect height() == 3
  expect_replay_of(events, stride: 7001)
}

test "a few castles with a long history outgrow a root that was only ever split by time" {
  events = drawn_events(1, 5000, castles: 3, name_size: 255)
  record(events, per_sitting: 20)
  expect height() == 3
  expect_replay_of(events, stride: 101)
}

test "castles may arrive in order or in reverse, all be forfeited, and be granted again" {
  var names = List.filled_by(100, i => i.zero_pad(200))
  if each(false, true) { names.reverse() }
  events = names.map(name => grant(1, name, "first"))
    + names.map(name => forfeit(2, name))
    + names.map(name => grant(3, name, "second"))

  record(events, per_sitting: 7)
  expect_replay_of(events, stride: 9)
}

test "a leaf that's retired with nothing current still has a copy" {
  name = "x".repeat(255)
  events = List.filled_by(60, i => if i % 2 == 0 { grant(i, name, "h") } else { forfeit(i, name) })
  record(events, per_sitting: each(1, 2, 60))
  expect_replay_of(events)
}

test "the first and last dates can be used" {
  events: List<Event> = [
    Event { date: marks.first_date, castle: "Dover", holder: "first" },
    Event { date: Date { year: 9999, month: 12, day: 31 }, castle: "Dover", holder: "last" },
  ]

  record(events)
  expect_replay_of(events)
}

test "a refused event changes nothing" {
  {
    var writer = open(stone.open_to_carve("stone"))
    expect writer.draft(forfeit(9, "Dover")) fails :not_held
    writer.draft(grant(5, "Dover", "Odo"))
    expect writer.draft(grant(4, "York", "Alan")) fails Refusal.out_of_order(day(5))
    expect writer.draft(forfeit(9, each("Arundel", "York"))) fails :not_held
    writer.draft(forfeit(5, "Dover"))
    expect writer.draft(forfeit(9, "Dover")) fails :not_held
    writer.commit()
  }

  expect_replay_of([grant(5, "Dover", "Odo"), forfeit(5, "Dover")])
}

test "stone grows in proportion to the history, and a lookup reads one tablet a level" {
  events = drawn_events(2, 3000, castles: each(1, 50, 5000), name_size: each(12, 255))
  per_sitting = each(1, 100)
  for end in 1000..=3000 by 1000 {
    record(events[end - 1000..end], per_sitting)

    // Compare with the events as text, and two seals for each sitting.
    needed = events[..end].sum(happened => happened.line().size) + end / per_sitting * 2 * seal_size
    expect Fs.files["stone"].size <= 4 * needed

    var reader = reopen()
    _ = reader.holding(events[end / 2].castle, events[end / 2].date)
    expect reader.stone.tablets_read <= 2 + height() and height() <= 4
  }
}
