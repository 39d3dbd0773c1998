// Records events on the file named "stone", and asks questions of it.
import time { Date }
import ./annals { Annals, Filter }
import ./archive
import ./citation { Citation }
import ./event { Event }
import ./format { EarlierVersion, first_tablet_of }
import ./node { Link }
import ./register
import ./replay { Asked, days_outcomes, listing, plain_citation, plain_history, replay }
import ./samples { day }
import ./scribe
import ./sheet { Sheet }
import ./stone { Layout }
import ./survey

// Fresh stone gets small tablets unless a test asks, since few events make a deep tree on those.
pub fn record(
  events: [Event],
  per_sitting: Size = 1000,
  faint_after: Size? = none,
  layout: Layout = :small,
) {
  var writer = scribe.open(stone.open_to_carve("stone", faint_after, layout))
  for sitting in events.chunks(per_sitting) {
    for happened in sitting { writer.draft(happened) }
    writer.commit()
  }
}

// Returns whether the mason finished.
pub fn try_to_record(
  events: [Event],
  faint_after: Size,
  per_sitting: Size = 1000,
  layout: Layout = :small,
) -> Bool {
  record(events, per_sitting, faint_after, layout) catch stone.Fainted {} { return false }
  true
}

pub fn begin_as_earlier_version(path: Path, layout: Layout, version: EarlierVersion) {
  var begun = stone.open_to_carve(path, if_fresh: layout)
  begun.carve(0, first_tablet_of(version, layout))
}

pub fn reopen() -> archive.Archive { archive.open(stone.open_to_read("stone")) }

// The root's level, or 0 if there are no events.
pub fn height() -> Int {
  var stone = stone.open_to_read("stone")
  found = register.find(edit stone)
  var sheet = Sheet()
  root = Link { tablet: found.summary.root else return 0 }
  node.spread(edit stone, found, root, found.summary.last_date, edit sheet).level
}

// The tablets that are read to find the root, and then those on the way down from it.
pub fn lookup_reads() -> (Int, Int) {
  var reader = reopen()
  to_open = reader.stone.tablets_read
  _ = reader.holding("any", day(0))
  (to_open, reader.stone.tablets_read - to_open)
}

pub fn holder_of_dover(day_number: Int) -> Text? {
  var reader = reopen()
  reader.holding("Dover", day(day_number))?.holder
}

pub fn ask_who(castle: Str, date: Date) -> Citation? {
  var reader = reopen()
  citation.find(edit reader, castle, date)
}

pub fn filter_for(asked: Asked) -> Filter {
  Filter(asked.from, asked.to, asked.castle, asked.holder)
}

// Reads what a history prints, as a load would.
pub fn read_back(take found: Annals) -> List<Event> {
  var events = List<Event>()
  found.each_line(line => {
    events.push(event.parse_line(line.strip_suffix("\n") else panic("each line ends")))
  })

  events
}

pub fn ask_history(asked: Asked = Asked {}) -> List<Event> {
  var reader = reopen()
  read_back(survey.history(edit reader, filter_for(asked)))
}

// Asks about the realm, and about each event's castle, on that event's day and the day before.
// With a `stride`, it only does so for some of the events, and for the far future. It asks for the
// whole history too.
pub fn expect_replay_of(events: [Event], stride: Size = 1) {
  var reader = reopen()
  expect reader.register.summary.events == events.size
  in_the_end = reader.realm(day(100_000))
  expect in_the_end == listing(replay(events, day(100_000)))

  for back in 0..events.size by stride {
    asked = events[events.size - 1 - back]
    for date in [asked.date, asked.date.plus_days(-1) else asked.date] {
      (realm, cited) = (reader.realm(date), citation.find(edit reader, asked.castle, date))
      expect realm == listing(replay(events, date))
      expect cited == plain_citation(events, asked.castle, date)
    }
  }

  has_every_event = reader.register.summary.version is :with_every_event(_)
  kept = if has_every_event { copy events } else { days_outcomes(events) }
  expect ask_history() == plain_history(kept)
}
