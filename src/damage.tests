// Stone that something other than a mason has changed is reported, and isn't answered from.
import io
import random
import system { FakeDisk }
import time { Date }
import ./citation { Citation }
import ./event { Event }
import ./format { EarlierVersion, heading_size, is_ledger, is_register, seal_size }
import ./harness {
  ask_history, ask_who, begin_as_earlier_version, expect_replay_of, holder_of_dover, record, reopen,
  try_to_record,
}
import ./marks
import ./replay { Asked, days_outcomes, listing, plain_citation, plain_history, replay }
import ./samples { day, drawn_events, grant }
import ./scribe
import ./stone { Damaged, Layout }

with Fs, Disk, FileInfo, FileControl = FakeDisk.new()

// A register's heading and its first two seals.
const first_sitting_size = heading_size + 2 * seal_size

test "a file that's cut short between two grants doesn't forget the second" {
  record([grant(0, "Dover", "Odo")], layout: :large)
  end = marks.end_of_marks(Fs.files["stone"])
  record([grant(1, "Dover", "Hugh")])
  Fs.files["stone"].truncate(end)
  expect holder_of_dover(9) fails Damaged { tablet: 1 }
  expect record([grant(2, "Dover", "Alan")]) fails Damaged { tablet: 1 }
}

test "wherever the file is cut, what's missing isn't taken for blank stone" (
  seed: u8,
  layout: Layout,
) {
  set_time_limit(120s)
  var rng = random.new(seed)
  events = drawn_events(seed, 90, castles: 30, name_size: 255)
  record(events[..30], per_sitting: 5, layout: layout)
  expect not try_to_record(events[30..], faint_after: rng.below(8000))
  record(events[30..60], per_sitting: 5)
  sealed = Fs.files["stone"].size
  register_at = reopen().register.heading(0).register * layout.tablet_size
  expect not try_to_record(events[60..], faint_after: rng.below(2) * rng.below(1000))
  whole = copy Fs.files["stone"]

  for _ in 0..20 {
    size = whole.size - 1 - rng.below([layout.tablet_size, whole.size][rng.below(2)])
    Fs.files["stone"] = whole[..size]
    if size >= sealed {
      expect_replay_of(events[..60], stride: 20)
    } else if size >= register_at + first_sitting_size {
      expect reopen() fails Damaged { .. }
    } else {
      // The latest seals are gone, and what's left may be just what an earlier faint left.
      expect_replay_of(
        events[..reopen().register.summary.events],
        stride: 20,
      ) catch Damaged { .. } {}
    }
  }
}

test "a load doesn't go on acknowledging events once its file has been emptied" {
  var writer = scribe.open(stone.open_to_carve("stone"))
  writer.draft(grant(0, "Dover", "Odo"))
  writer.commit()
  Fs.files["stone"].truncate(0)
  writer.draft(grant(1, "Dover", "Hugh"))
  expect writer.commit() fails io.Error { reason: :changed, .. }
}

test "wherever an open file is cut, nothing more is acknowledged and no answer is wrong" (
  seed: u8,
  layout: Layout,
) {
  set_time_limit(120s)
  var rng = random.new(seed)
  events = drawn_events(seed, 90, castles: 30, name_size: 255)
  record(events[..60], per_sitting: 5, layout: layout)
  expect not try_to_record(events[60..], faint_after: each(0, seal_size))
  whole_size = Fs.files["stone"].size
  size = whole_size - 1 - rng.below(each(layout.tablet_size, 2 * layout.tablet_size))

  if each(false, true) {
    var writer = scribe.open(stone.open_to_carve("stone"))
    for happened in events[60..61 + rng.below(30)] { writer.draft(happened) }
    Fs.files["stone"].truncate(size)
    expect writer.commit() fails io.Error { reason: :changed, .. }
    expect Fs.files["stone"].size < whole_size  // Growing it back would hide the loss.
  } else {
    var reader = reopen()
    Fs.files["stone"].truncate(size)

    // The last tablet is a node that's in use, so the listing comes to the cut.
    expect reader.realm(day(999)) fails io.Error { reason: :changed, .. }
  }
}

// Records the events in runs. Before each, the mason may faint a few times at any point in it, and
// so while mending too. The last sitting is closed.
fn record_fainting_before_runs(events: [Event], runs: Size, layout: Layout, edit rng: random.Rng) {
  for run in events.chunks(events.size.ceil_div(runs)) {
    for _ in 0..rng.below(4) {
      before = copy Fs.files.get("stone") else []
      strength = rng.below(1 << (6 + rng.below(11)))
      if try_to_record(run, strength, layout: layout) { Fs.files["stone"] = before }
    }

    record(run, per_sitting: 1 + rng.below(run.size), layout: layout)
  }
}

// What a plain replay says on one date, of the realm and of one castle.
data Answer { date: Date, realm: List<u8>, castle: Text, cited: Citation? }

fn answers_to(events: [Event], count: Size) -> List<Answer> {
  events.chunks(events.size.ceil_div(count)).map(run => {
    (date, castle) = (run[run.size - 1].date, run[run.size - 1].castle)
    cited = plain_citation(events, castle, date)
    Answer { date, realm: listing(replay(events, date)), castle, cited }
  })
}

// Returns how many of the questions were refused for damage. The others have to be answered
// rightly.
fn refusals(answers: [Answer]) -> Size {
  var reader = reopen() catch Damaged { .. } { return 2 * answers.size }
  var refused = 0
  for answer in answers {
    {
      cited = citation.find(edit reader, answer.castle, answer.date)
      expect cited == answer.cited
    } catch Damaged { .. } {
      refused += 1
    }

    {
      realm = reader.realm(answer.date)
      expect realm == answer.realm
    } catch Damaged { .. } {
      refused += 1
    }
  }

  refused
}

// The tablet's last mark stays, since a node's last inscriptions can be lost whole without a trace.
test "however many faints were mended, marks that a node loses never change an answer" (
  seed: u16,
  layout: Layout,
) {
  set_time_limit(120s)
  var rng = random.new(seed)
  count = if layout is :small { 150 } else { 450 }
  events = drawn_events(u8.wrap(seed), count, castles: 1 + rng.below(count), name_size: 255)
  record_fainting_before_runs(events, runs: 6, layout, edit rng)
  answers = answers_to(events, 8)
  expect refusals(answers) == 0

  size = layout.tablet_size
  for _ in 0..12 {
    start = size * rng.below(Fs.files["stone"].size / size)
    whole = copy Fs.files["stone"][start..start + size]
    last_mark = marks.end_of_marks(whole) - 1
    if last_mark < 1 or is_register(whole) { continue }

    from = rng.below(last_mark)
    to = min(from + [1, 40, 4096][rng.below(3)], last_mark)
    Fs.files["stone"][start + from..start + to].fill(marks.blank)
    _ = refusals(answers)
    Fs.files["stone"][start..start + size].copy_from(whole)
  }
}

fn can_list_latest_realm() -> Bool {
  var reader = reopen() catch Damaged { .. } { return false }
  _ = reader.realm(day(9999)) catch Damaged { .. } { return false }
  true
}

test "while a sitting stands interrupted, marks that a retired node loses never change an answer" (
  seed: u16,
  layout: Layout,
  earlier: EarlierVersion?,
) {
  set_time_limit(120s)
  var rng = random.new(seed)
  count = if layout is :small { 200 } else { 450 }
  all_events =
    drawn_events(u8.wrap(seed), count + 20, castles: 1 + rng.below(count), name_size: 255)
  events = all_events[..count]
  if earlier is some(version) { begin_as_earlier_version("stone", layout, version) }
  if earlier == :before_ledger {
    record(events, per_sitting: 30)  // On such stone, a mending hides lost marks.
  } else {
    record_fainting_before_runs(events, runs: 4, layout, edit rng)
  }

  closed = copy Fs.files["stone"]
  too_long = all_events[count..] + List.filled(12, grant(999, "Dover", "x".repeat(255)))
  expect not try_to_record(too_long, faint_after: heading_size + seal_size + rng.below(3000))
  interrupted = copy Fs.files["stone"]
  answers = answers_to(events, 8)
  expect refusals(answers) == 0

  kept = if earlier is none { copy events } else { days_outcomes(events) }
  size = layout.tablet_size
  for _ in 0..12 {
    start = size * rng.below(closed.size / size)
    whole = closed[start..start + size]
    last_mark = marks.end_of_marks(whole) - 1
    if last_mark < 1 or is_register(whole) or is_ledger(whole) { continue }

    // A node is in use if the realm can't be listed without it.
    at = start + rng.below(last_mark)
    Fs.files["stone"] = closed
    Fs.files["stone"][at] = marks.blank
    if not can_list_latest_realm() { continue }

    Fs.files["stone"] = interrupted
    Fs.files["stone"][at] = marks.blank
    _ = refusals(answers)
    for answer in answers {
      asked = Asked { to: answer.date }
      found = ask_history(asked) catch Damaged { .. } { continue }
      expect found == plain_history(kept, asked)
    }
  }
}

test "a mark that a later leaf loses isn't taken for the end of a tenure, or for its standing" {
  earlier: EarlierVersion? = each(none, :before_ledger, :with_ledger)
  if earlier is some(version) { begin_as_earlier_version("stone", :small, version) }
  record([grant(0, "Dover", "Odo")] + drawn_events(1, 100, castles: 1, name_size: 255))
  if each(false, true) { record([grant(200, "Dover", "Odo")]) }

  // That's in the fresh grant, or else in the last copy of the first.
  at = Fs.files["stone"].find_last_bytes("Dover\tOdo") else panic("it was carved")
  Fs.files["stone"][at] = marks.blank
  expect ask_who("Dover", day(0)) fails Damaged { tablet: at / Layout.small.tablet_size }
  expect ask_who("Dover", day(-1)) is none
}

test "a mark that's lost after a mending is reported if an earlier tenure's end depends on it" {
  earlier: EarlierVersion? = each(none, :before_ledger, :with_ledger)
  if earlier is some(version) { begin_as_earlier_version("stone", :small, version) }
  record([grant(0, "Dover", "Odo"), grant(5, "York", "Alan")])
  expect not try_to_record([grant(9, "Dover", "lost")], faint_after: 40)
  record([grant(6, "York", "Fulk")])
  record([grant(9, "Dover", "Hugh")])
  expect ask_who("Dover", day(0))?.until == day(9)

  Fs.files["stone"] = Fs.files["stone"].replace("Hugh", "\0ugh")
  expect ask_who("Dover", day(0)) fails Damaged { .. }
}

test "a mark that's lost from the heading of a faint's fresh register doesn't undo its sittings" {
  long = grant(0, "Dover", "x".repeat(255))
  record(List.filled(15, long))
  expect not try_to_record([long], faint_after: 60)  // The leaf is full, so it's in a fresh one.
  record([grant(1, "Dover", "Hugh")])
  expect holder_of_dover(9) == "Hugh" and reopen().stone.tablet_count() == 4

  Fs.files["stone"][3 * Layout.small.tablet_size + 5] = marks.blank
  expect holder_of_dover(9) fails Damaged { tablet: 3 }
}

// Short events follow the faints, so a fresh register often stays at the file's end. There are
// enough of them to fill a small one too.
test "whichever tablets lose their first marks, no sitting is undone while its seal stands" (
  seed: u16,
  layout: Layout,
) {
  set_time_limit(120s)
  var rng = random.new(seed)
  size = layout.tablet_size
  faint_odds = [3, 1000][rng.below(2)]
  batch = List.filled(size / 200, grant(0, "Dover", "x".repeat(255)))
  for count in 1..=if layout is :small { 70 } else { 10 } {
    if rng.below(faint_odds) == 0 {
      expect not try_to_record(batch, faint_after: rng.below(size + size / 8), layout: layout)
    }

    record([grant(0, "Dover", "Odo")], layout: layout)
    if rng.below(3) == 0 {
      expect not try_to_record(batch, faint_after: rng.below(seal_size))  // It opens no sitting.
    }

    // Any of the tablets may lose marks from its heading, and from a register's first seal.
    whole = copy Fs.files["stone"]
    for start in 0..whole.size by size {
      if rng.below(2) == 0 { continue }
      from = start + rng.below(20)
      Fs.files["stone"][from..from + 1 + rng.below(34)].fill(marks.blank)
    }

    found = reopen().register.summary.events catch Damaged { .. } { count }
    expect found == count
    Fs.files["stone"] = whole
  }
}

// Takes the registers back to how they were then, and leaves the nodes as they are.
fn lose_seals_since(earlier: [u8], layout: Layout) {
  size = layout.tablet_size
  for start in 0..Fs.files["stone"].size by size {
    edit carved = Fs.files["stone"][start..start + size]
    if not is_register(carved) { continue }
    if earlier.slice(start, start + size) is some(was) {
      carved.copy_from(was)
    } else {
      carved.fill(marks.blank)
    }
  }
}

fn expect_writer_refused() {
  before = copy Fs.files["stone"]
  expect record([grant(9999, "Dover", "Odo")]) fails Damaged { .. }
  expect Fs.files["stone"] == before
}

test "wherever the registers lose their seals, more sittings never pass for fewer faints" (
  seed: u16,
  layout: Layout,
  earlier: EarlierVersion?,
) {
  set_time_limit(120s)
  var rng = random.new(seed)
  if earlier is some(version) { begin_as_earlier_version("stone", layout, version) }
  events = drawn_events(u8.wrap(seed), 600, castles: [1, 30, 500][rng.below(3)], name_size: 255)
  var count = 1 + rng.below(if layout is :small { 150 } else { 400 })
  record_fainting_before_runs(events[..count], runs: 3, layout, edit rng)

  for _ in 0..6 {
    // The seals stop partway through one sitting, which may come after some real faints.
    (faints, per_sitting) = (rng.below(2) * rng.below(3), [1, 1, 5][rng.below(3)])
    lost = events[count..][..per_sitting * (faints + 2 + rng.below(2))]
    for _ in 0..faints {
      before = copy Fs.files["stone"]
      if try_to_record(lost, rng.below(1 << (6 + rng.below(9)))) { Fs.files["stone"] = before }
    }

    before = copy Fs.files["stone"]
    if try_to_record(lost[..per_sitting], rng.below(1 << (5 + rng.below(7)))) {
      Fs.files["stone"] = before
    }

    cut = replace(edit Fs.files["stone"], before)
    record(lost, per_sitting)
    count += lost.size
    whole = copy Fs.files["stone"]

    lose_seals_since(cut, layout)
    expect_writer_refused()
    expect ask_history() fails Damaged { .. }
    expect not can_list_latest_realm()
    Fs.files["stone"] = whole
  }
}

// A lookup only sees the sittings that carved on the few tablets that it reads.
test "a lookup notices lost seals if its castle was granted in several of their sittings" (
  seed: u16,
  layout: Layout,
) {
  set_time_limit(120s)
  var rng = random.new(seed)
  record(drawn_events(u8.wrap(seed), rng.below(4), castles: 2, name_size: 255), layout: layout)
  long = grant(9, "Dover", "x".repeat(255))

  // One of the sittings fills the leaf.
  if layout is :large { record(List.filled(232, long), layout: layout) }
  for _ in 0..16 {
    before = copy Fs.files["stone"]
    expect not try_to_record([long], rng.below(300), layout: layout)
    cut = replace(edit Fs.files["stone"], before)
    record(List.filled(2 + rng.below(3), long), per_sitting: 1, layout: layout)

    lose_seals_since(cut, layout)
    expect ask_who("Dover", day(9)) fails Damaged { .. }
    Fs.files["stone"] = before
    record([long], layout: layout)
  }
}
