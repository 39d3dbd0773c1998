// The plain replay that the tree is compared with, and helpers for tests that use a file named
// "stone".
import random
import time { Date }
import ./annals { Annals, Filter }
import ./archive
import ./citation { Citation }
import ./event { Event }
import ./marks
import ./scribe
import ./stone { Layout }
import ./survey
import ./tablet { Heading, Space }

pub data Holding { castle: Text, holder: Text, since: Date }

// This shares no code with the tree.
pub fn replay(events: [Event], date: Date) -> List<Holding> {
  var held = Map<Text, Holding>()
  for happened in events {
    if happened.date > date { continue }
    if happened.holder is some(holder) {
      held[happened.castle] = Holding { castle: happened.castle, holder, since: happened.date }
    } else {
      _ = held.swap_remove(happened.castle)
    }
  }

  held.values().sorted_by(holding => holding.castle[..])
}

// What `who` should say: the castle's last event up to that day, and the date of its first after.
pub fn plain_citation(events: [Event], castle: Str, date: Date) -> Citation? {
  latest = try events.last_where(happened => happened.date <= date and happened.castle == castle)
  next = events.first_where(happened => happened.date > date and happened.castle == castle)
  Citation { holder: try latest.holder, since: latest.date, until: next?.date }
}

pub fn listing(holdings: [Holding]) -> List<u8> {
  holdings.map(held => "{held.castle}\t{held.holder}\t{held.since}\n").join("").into_bytes()
}

// The options of a history.
pub data Asked {
  from: Date? = none,
  to: Date? = none,
  castle: event.Name? = none,
  holder: event.Name? = none,
}

pub fn Asked.filter(self) -> Filter { Filter(@from, @to, @castle, @holder) }

// The lines that a history of these events should have. This shares no code with the tree either.
pub fn plain_history(events: [Event], asked: Asked = Asked {}) -> List<Event> {
  var holders = Map<Text, event.Name?>(), kept = List<Event>()
  for happened in events {
    held_by = replace(edit holders.get_or_insert(happened.castle, none), happened.holder)
    if asked.from is some(from) and happened.date < from { continue }
    if asked.to is some(to) and happened.date > to { continue }
    if asked.castle is some(castle) and happened.castle != castle { continue }
    if asked.holder is some(holder) and happened.holder != holder and held_by != holder { continue }
    kept.push(happened)
  }

  kept.sorted_by(happened => (happened.date, happened.castle[..]))
}

// Each castle's last event of each day, unless it's the forfeit of one that wasn't held the night
// before.
pub fn days_outcomes(events: [Event]) -> List<Event> {
  var held = Set<Text>(), kept = List<Event>()
  for one_day in events.chunks_by(happened => happened.date) {
    var latest = Map<Text, Event>()
    for happened in one_day { latest[happened.castle] = happened }
    for castle, happened in latest {
      was_held = held.swap_remove(castle)
      if happened.holder is not none { held.add(castle) }
      if happened.holder is not none or was_held { kept.push(happened) }
    }
  }

  kept
}

// Reads what a history prints, as a load would.
pub fn read_back(take found: Annals) -> List<Event> {
  var events = List<Event>()
  found.each_line(line => {
    events.push(event.parse_line(line.strip_suffix("\n") else panic("each line ends")))
  })

  events
}

pub fn day(number: Int) -> Date {
  Date { year: 1066, month: 1, day: 1 }.plus_days(number) else panic("a test's day is out of range")
}

// Names are padded to `name_size`. With the longest, a node holds so few entries that a few hundred
// events make a deep tree. About half of the events share their day with the one before.
pub fn history(seed: u8, count: Size, castles: Size, name_size: Size) -> List<Event> {
  var rng = random.new(seed), held = Set<Text>(), day_number = 0
  List.filled_by(count, index => {
    day_number += rng.below(2)
    castle = "c{rng.below(castles)}".pad_end(name_size, '.')
    if rng.below(3) == 0 and held.swap_remove(castle) {
      return Event { date: day(day_number), castle, holder: none }
    }

    held.add(castle)
    Event {
      date: day(day_number),
      castle,
      holder: "h{index}".pad_end(rng.below(name_size + 1), '.'),
    }
  })
}

// Fresh stone gets small tablets unless a test asks, since few events make a deep tree on those.
pub fn record(
  events: [Event],
  per_sitting: Size = 1000,
  faint_after: Size? = none,
  layout: Layout = :small,
) {
  var writer = scribe.open(stone.open_to_carve("stone", faint_after, layout))
  for sitting in events.chunks(per_sitting) {
    for happened in sitting { writer.draft(happened) }
    writer.commit()
  }
}

// Returns whether the mason finished.
pub fn try_to_record(
  events: [Event],
  faint_after: Size,
  per_sitting: Size = 1000,
  layout: Layout = :small,
) -> Bool {
  record(events, per_sitting, faint_after, layout) catch stone.Fainted {} { return false }
  true
}

pub table EarlierVersion | opening: Str {
  before_ledger          | "("
  with_ledger            | "["
}

// It has that version's first seal, in which every number is 0.
pub fn first_tablet_of(version: EarlierVersion, layout: Layout) -> List<u8> {
  var carved = List<u8>()
  seal = concat([version.opening, List.filled(24, marks.digit(0))])
  Space { layout, tablet: 0 }.compose(edit carved, Heading { level: 0, register: 0 }, seal)
  carved.grow_to(layout.tablet_size, marks.blank)
  carved
}

pub fn begin_as_earlier_version(path: Path, layout: Layout, version: EarlierVersion) {
  var begun = stone.open_to_carve(path, if_fresh: layout)
  begun.carve(0, first_tablet_of(version, layout))
}

pub fn reopen() -> archive.Archive { archive.open(stone.open_to_read("stone")) }

pub fn ask_who(castle: Str, date: Date) -> Citation? {
  var reader = reopen()
  citation.find(edit reader, castle, date)
}

pub fn ask_history(asked: Asked = Asked {}) -> List<Event> {
  var reader = reopen()
  read_back(survey.history(edit reader, asked.filter()))
}

// Asks about the realm, and about each event's castle, on that event's day and the day before.
// With a `stride`, it only does so for some of the events, and for the far future. It asks for the
// whole history too.
pub fn expect_replay_of(events: [Event], stride: Size = 1) {
  var reader = reopen()
  expect reader.register.summary.events == events.size
  in_the_end = reader.realm(day(100_000))
  expect in_the_end == listing(replay(events, day(100_000)))

  for back in 0..events.size by stride {
    asked = events[events.size - 1 - back]
    for date in [asked.date, asked.date.plus_days(-1) else asked.date] {
      (realm, cited) = (reader.realm(date), citation.find(edit reader, asked.castle, date))
      expect realm == listing(replay(events, date))
      expect cited == plain_citation(events, asked.castle, date)
    }
  }

  has_every_event = reader.register.summary.version is :with_every_event(_)
  kept = if has_every_event { copy events } else { days_outcomes(events) }
  expect ask_history() == plain_history(kept)
}
