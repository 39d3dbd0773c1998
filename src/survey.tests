import random
import system { FakeDisk }
import ./citation
import ./event { Event }
import ./format { EarlierVersion, is_register }
import ./harness { ask_history, ask_who, begin_as_earlier_version, record, reopen, try_to_record }
import ./inscription
import ./marks
import ./replay { Asked, days_outcomes, plain_citation, plain_history }
import ./samples { drawn_events }
import ./stone { Damaged, Layout }

with Fs, Disk, FileInfo, FileControl = FakeDisk.new()

// Holders recur, and in some histories one day's events fill leaf after leaf.
fn varied_events(layout: Layout, edit rng: random.Rng) -> List<Event> {
  count = 1 + rng.below(if layout is :small { 400 } else { 700 })
  (castles, per_day) = ([1, 5, 60, 300][rng.below(4)], [1, 4, 50, 1000][rng.below(4)])
  var events = drawn_events(u8(rng.below(256)), count, castles, [20, 255, 255][rng.below(3)])
  for at, edit happened in events {
    happened.date = samples.day(at / per_day)
    if happened.holder is not none { happened.holder = "h".repeat([1, 2, 30, 255][rng.below(4)]) }
  }

  events
}

// Only the closing seal is left unfinished, so the leavings on the nodes are all whole.
fn faint_at_last_mark(events: [Event]) {
  before = copy Fs.files["stone"]
  record(events)
  needed = Fs.files["stone"].count(byte => byte != 0) - before.count(byte => byte != 0)
  Fs.files["stone"] = before
  expect not try_to_record(events, faint_after: needed - 1)
}

// After each run, the mason may faint over grants that are never tried again.
fn record_fainting_after_runs(events: [Event], layout: Layout, edit rng: random.Rng) {
  for run in events.chunks(events.size.ceil_div(5)) {
    record(run, per_sitting: 1 + rng.below(run.size), layout: layout)
    for _ in 0..rng.below(3) {
      var date = run[run.size - 1].date
      lost = List.filled_by(1 + rng.below(30), _ => {
        date = date.plus_days(Int(rng.below(8) == 0)) else date
        Event { date, castle: events[rng.below(events.size)].castle, holder: "lost" }
      })

      if rng.below(2) == 0 {
        faint_at_last_mark(lost)
      } else {
        before = copy Fs.files["stone"]
        if try_to_record(lost, rng.below(1 << (6 + rng.below(9)))) { Fs.files["stone"] = before }
      }
    }
  }
}

fn drawn_options(events: [Event], edit rng: random.Rng) -> Asked {
  some_events = List.filled_by(3, _ => events[rng.below(events.size)])
  dates = some_events[..2].map(happened => happened.date).sorted()
  Asked {
    from: if rng.below(2) == 0 { dates[rng.below(2)] } else { none },
    to: if rng.below(2) == 0 { dates[1] } else { none },
    castle: if rng.below(2) == 0 { some_events[2].castle } else { none },
    holder: if rng.below(2) == 0 { some_events[2].holder } else { none },
  }
}

fn expect_history_of(events: [Event], asking_about: [Event], edit rng: random.Rng) {
  expect ask_history() == plain_history(events)
  for _ in 0..12 {
    asked = drawn_options(asking_about, edit rng)
    expect ask_history(asked) == plain_history(events, asked)
  }
}

test "a history has just the events that count and match, whatever splits and faints there were" (
  seed: u16,
  layout: Layout,
) {
  set_time_limit(120s)
  var rng = random.new(seed)
  events = varied_events(layout, edit rng)
  record_fainting_after_runs(events, layout, edit rng)
  expect_history_of(events, events, edit rng)
}

test "stone that an earlier version began gives each day's outcome" (
  seed: u16,
  layout: Layout,
  version: EarlierVersion,
) {
  set_time_limit(120s)
  var rng = random.new(seed)
  events = varied_events(layout, edit rng)
  begin_as_earlier_version("stone", layout, version)
  record_fainting_after_runs(events, layout, edit rng)
  expect_history_of(days_outcomes(events), events, edit rng)
}

test "any stone's history, loaded onto fresh stone, gives the same answers and the same history" (
  seed: u16,
  layout: Layout,
  earlier: EarlierVersion?,
) {
  set_time_limit(120s)
  var rng = random.new(seed)
  events = varied_events(layout, edit rng)
  if earlier is some(version) { begin_as_earlier_version("stone", layout, version) }
  record_fainting_after_runs(events, layout, edit rng)
  copied = ask_history()
  Fs.files["original"] = Fs.files["stone"].take()
  record(copied, layout: :large)
  expect ask_history() == copied

  var original = archive.open(stone.open_to_read("original")), fresh = reopen()
  for one_day in events.chunks_by(happened => happened.date) {
    Event { date, castle, .. } = one_day[0]
    expected = (original.realm(date), citation.find(edit original, castle, date))
    found = (fresh.realm(date), citation.find(edit fresh, castle, date))
    expect found == expected
  }
}

// Asks about some events' castles, on the event's day and on another's.
fn expect_citations_of(events: [Event], edit rng: random.Rng) {
  for _ in 0..20 {
    Event { date: own_date, castle, .. } = events[rng.below(events.size)]
    for date in [own_date, events[rng.below(events.size)].date] {
      cited = ask_who(castle, date)
      expect cited == plain_citation(events, castle, date)

      // These rules don't depend on the replay.
      tenure = cited else continue
      last_day = tenure.until?.plus_days(-1) else day.to_date(day.last)
      expect ask_who(castle, tenure.since) == cited and ask_who(castle, last_day) == cited
      if tenure.until is some(end) and ask_who(castle, end) is some(next) {
        expect next.since == end
      }
    }
  }
}

test "on any stone, a tenure lasts until its castle's next event, and never until a lost one" (
  seed: u16,
  layout: Layout,
  earlier: EarlierVersion?,
) {
  set_time_limit(120s)
  var rng = random.new(seed)
  events = varied_events(layout, edit rng)
  if earlier is some(version) { begin_as_earlier_version("stone", layout, version) }
  record_fainting_after_runs(events, layout, edit rng)
  expect_citations_of(events, edit rng)
}

test "leaves may be retired on the first and last dates" {
  earlier: EarlierVersion? = each(none, :before_ledger, :with_ledger)
  if earlier is some(version) { begin_as_earlier_version("stone", :small, version) }
  var events = drawn_events(1, 200, castles: 20, name_size: 255), rng = random.new(1)
  for at, edit happened in events {
    happened.date = day.to_date(if at < 100 { day.first } else { day.last })
  }

  record_fainting_after_runs(events, :small, edit rng)
  expect_history_of(if earlier is none { events } else { days_outcomes(events) }, events, edit rng)
  expect_citations_of(events, edit rng)
}

test "a quiet day's history reads what a lookup or a listing does, and no node is read twice" {
  if each(false, true) { begin_as_earlier_version("stone", :small, :with_ledger) }
  var events = drawn_events(1, 1500, castles: 200, name_size: 255)
  for at, edit happened in events { happened.date = samples.day(2 * at) }
  record(events, per_sitting: 50)
  for at in 0..events.size by 37 {
    (date, castle) = (samples.day(2 * at + 1), events[at].castle)
    var plain = reopen(), surveyed = reopen()
    _ = plain.holding(castle, date)
    _ = history(edit surveyed, Filter(date, date, castle, none))
    expect surveyed.stone.tablets_read == plain.stone.tablets_read

    _ = plain.realm(date)
    _ = history(edit surveyed, Filter(date, date, none, none))
    expect surveyed.stone.tablets_read == plain.stone.tablets_read
  }

  var reader = reopen()
  _ = history(edit reader, Filter {})
  expect reader.stone.tablets_read <= reader.stone.tablet_count() + 1
}

// Returns none if it's refused for damage.
fn history_if_sound(asked: Asked = Asked {}) -> List<Event>? {
  ask_history(asked) catch failure {
    expect failure is Damaged(_) | Miscount(_)
    return none
  }
}

// Where each of a node's inscriptions starts in the file, after its heading. A register has none.
fn inscriptions_on(number: Size, size: Size) -> List<Size> {
  var starts = List<Size>(), at = number * size
  bytes = Fs.files["stone"][..at + size]
  if is_register(bytes[at..]) { return [] }
  while inscription.decode(bytes[at..], at) is :whole(text) {
    if at > number * size { starts.push(at) }
    at += text.size + inscription.overhead
  }

  starts
}

test "a lost mark never changes a history, and lost inscriptions never change the whole one" (
  seed: u16,
  layout: Layout,
  is_earlier: Bool,
) {
  set_time_limit(120s)
  var rng = random.new(seed), events = varied_events(layout, edit rng)
  if is_earlier { begin_as_earlier_version("stone", layout, :with_ledger) }
  record_fainting_after_runs(events, layout, edit rng)
  events.push(Event { date: samples.day(1000), castle: "mends", holder: "h" })
  record(events.last_items(1))
  kept = if is_earlier { days_outcomes(events) } else { events }

  (whole, size) = (copy Fs.files["stone"], layout.tablet_size)
  for _ in 0..12 {
    number = rng.below(whole.size / size)
    start = rng.choice(inscriptions_on(number, size)) else continue
    Fs.files["stone"][start + rng.below(node.overhead)] = marks.blank
    asked = drawn_options(events, edit rng)
    if history_if_sound(asked) is some(found) { expect found == plain_history(kept, asked) }

    Fs.files["stone"][start..(number + 1) * size].fill(marks.blank)
    if not is_earlier and history_if_sound() is some(found) { expect found == plain_history(kept) }
    Fs.files["stone"] = whole
  }
}

test "leavings don't make up the count if a branch loses its pointer to their leaf's copy" {
  record(drawn_events(1, 30, castles: 30, name_size: 255))
  size = Layout.small.tablet_size
  root = reopen().register.summary.root else panic("there are events")
  lost = Event { date: samples.day(30), castle: "Dover", holder: "lost" }
  faint_at_last_mark([lost])
  record([Event { ..lost, holder: "Odo" }])

  start = inscriptions_on(root, size).last() else panic("the root has pointers")
  Fs.files["stone"][start..(root + 1) * size].fill(marks.blank)
  expect ask_history() fails Damaged { .. }
}

test "a retired leaf's lost mark stops just the histories that need it, even after a faint" {
  events = drawn_events(1, 200, castles: 30, name_size: 255)
  record(events)
  if each(false, true) {
    faint_at_last_mark([Event { ..events[199], holder: "lost" }])
  }

  Fs.files["stone"][Layout.small.tablet_size + 40] = marks.blank
  expect ask_history(Asked { castle: events[0].castle }) fails Damaged { tablet: 1 }

  later = Asked { from: events[100].date }
  expect ask_history(later) == plain_history(events, later)
}
