// The plain replay that the tree is compared with, and helpers for tests that use a file named
// "stone".
import random
import time { Date }
import ./archive { Holding }
import ./event { Event }
import ./marks
import ./scribe
import ./stone { Layout }
import ./tablet { Heading, Space }

// This shares no code with the tree.
pub fn replay(events: [Event], date: Date) -> List<Holding> {
  var held = Map<Text, Holding>()
  for happened in events {
    if happened.date > date { continue }
    if happened.holder is some(holder) {
      held[happened.castle] = Holding { castle: happened.castle, holder, since: happened.date }
    } else {
      _ = held.swap_remove(happened.castle)
    }
  }

  held.values().sorted_by(holding => holding.castle[..])
}

pub fn listing(holdings: [Holding]) -> List<u8> {
  holdings.map(held => "{held.castle}\t{held.holder}\t{held.since}\n").join("").into_bytes()
}

pub fn day(number: Int) -> Date {
  Date { year: 1066, month: 1, day: 1 }.plus_days(number) else panic("a test's day is out of range")
}

// Names are padded to `name_size`. With the longest, a node holds so few entries that a few hundred
// events make a deep tree. About half of the events share their day with the one before.
pub fn history(seed: u8, count: Size, castles: Size, name_size: Size) -> List<Event> {
  var rng = random.new(seed), held = Set<Text>(), today = 0
  List.filled_by(count, index => {
    today += rng.below(2)
    castle = "c{rng.below(castles)}".pad_end(name_size, '.')
    if rng.below(3) == 0 and held.swap_remove(castle) {
      return Event { date: day(today), castle, holder: none }
    }

    held.add(castle)
    Event { date: day(today), castle, holder: "h{index}".pad_end(rng.below(name_size + 1), '.') }
  })
}

// Fresh stone gets small tablets unless a test asks, since few events make a deep tree on those.
pub fn record(
  events: [Event],
  per_sitting: Size = 1000,
  faint_after: Size? = none,
  layout: Layout = :small,
) {
  var writer = scribe.open(stone.open_to_carve("stone", faint_after, layout))
  for sitting in events.chunks(per_sitting) {
    for happened in sitting { writer.draft(happened) }
    writer.commit()
  }
}

// Returns whether the mason finished.
pub fn try_to_record(
  events: [Event],
  faint_after: Size,
  per_sitting: Size = 1000,
  layout: Layout = :small,
) -> Bool {
  record(events, per_sitting, faint_after, layout) catch stone.Fainted {} { return false }
  true
}

pub table EarlierVersion | opening: Str {
  before_ledger          | "("
  with_ledger            | "["
}

// Carves the first seal of an earlier version, in which every number is 0.
pub fn begin_as_earlier_version(path: Path, layout: Layout, version: EarlierVersion) {
  var begun = stone.open_to_carve(path, if_fresh: layout), space = Space { layout, tablet: 0 }
  seal = concat([version.opening, List.filled(24, marks.digit(0))])
  space.inscribe(edit begun, Heading { level: 0, register: 0 }, seal)
}

pub fn reopen() -> archive.Archive { archive.open(stone.open_to_read("stone")) }

// Asks about the realm, and about each event's castle, on that event's day and the day before.
// With a `stride`, it only does so for some of the events, and for the far future.
pub fn expect_replay_of(events: [Event], stride: Size = 1) {
  var reader = reopen()
  expect reader.register.summary.events == events.size
  in_the_end = reader.realm(day(100_000))
  expect in_the_end == listing(replay(events, day(100_000)))

  for back in 0..events.size by stride {
    asked = events[events.size - 1 - back]
    for date in [asked.date, asked.date.plus_days(-1) else asked.date] {
      expected = replay(events, date)
      (realm, holding) = (reader.realm(date), reader.holding(asked.castle, date))
      expect realm == listing(expected)
      expect holding == expected.first_where(held => held.castle == asked.castle)
    }
  }
}
