// What happens when the mason faints or the power fails, at any point in a sitting.
import io
import random
import system { FakeDisk }
import ./event { Event }
import ./format { level_of, seal_size }
import ./harness { expect_replay_of, height, lookup_reads, record, reopen, try_to_record }
import ./marks
import ./samples { day, drawn_events, grant }
import ./stone { Damaged, Layout }

with Fs, Disk, FileInfo, FileControl = FakeDisk.new()

fn file() -> List<u8> { copy Fs.files.get("stone") else [] }

fn expect_nothing_carved_over(before: [u8]) {
  after = file()
  expect after.size >= before.size
  expect every at in 0..before.size { before[at] == 0 or before[at] == after[at] }
}

// Records events one at a time, and stops just before the one that would make the tree this tall.
// That one splits a node at every level. Returns its index.
fn record_until_height(events: [Event], target: Int, layout: Layout = :small) -> Size {
  for index, happened in events {
    before = file()
    record([happened], layout: layout)
    if height() == target {
      Fs.files["stone"] = before
      return index
    }
  }

  panic("the tree never got that tall")
}

// A different event for the same day, so that a test can tell if an interrupted one comes back.
fn unrelated_to(happened: Event) -> Event {
  Event { date: happened.date, castle: "zzz", holder: "other" }
}

test "the mason faints at each byte of an event that splits every level" {
  set_time_limit(120s)
  events = drawn_events(3, 400, castles: 300, name_size: 255)
  index = record_until_height(events, each(1, 2, 3))
  start = file()
  next = unrelated_to(events[index])
  var strength = each(0..8)  // The bytes are dealt out to several runs, to keep each one short.
  while not try_to_record([events[index]], faint_after: strength) {
    expect_replay_of(events[..index], stride: 1000)
    fainted = file()

    record([next])
    expect_replay_of(events[..index] + [next], stride: 1000)
    if strength % 51 == 0 { expect_nothing_carved_over(fainted) }

    Fs.files["stone"] = start
    strength += 8
  }

  expect_replay_of(events[..index + 1])
}

test "the mason faints all through an event that splits a large tablet" {
  set_time_limit(120s)
  events = drawn_events(3, 400, castles: 300, name_size: 255)
  index = record_until_height(events, each(1, 2), :large)
  start = file()
  next = unrelated_to(events[index])
  var strength = 0
  while not try_to_record([events[index]], faint_after: strength, layout: :large) {
    expect_replay_of(events[..index], stride: 1000)
    fainted = file()

    record([next], layout: :large)
    expect_replay_of(events[..index] + [next], stride: 1000)
    expect reopen().stone.layout == :large
    if strength % 17 == 0 { expect_nothing_carved_over(fainted) }

    Fs.files["stone"] = start
    strength += if strength < 100 { 1 } else { 251 }
  }

  expect_replay_of(events[..index + 1])
}

test "the mason faints again and again, even while mending" (
  seed: u8,
  is_crowded: Bool,
  layout: Layout,
) {
  set_time_limit(120s)
  var rng = random.new(seed), kept = List<Event>()
  castles = if is_crowded { 150 } else { 4 }
  for attempt in 0..40 {
    // What's interrupted is never tried again, so it would show if it came back.
    var date = kept.last()?.date else day(0)
    sitting = List.filled_by(1 + rng.below(20), index => {
      date = date.plus_days(rng.below(2)) else date
      Event { date: date, castle: rng.below(castles).zero_pad(200), holder: "h{attempt}.{index}" }
    })

    before = file()
    if try_to_record(sitting, faint_after: rng.below(1 << (7 + rng.below(10))), layout: layout) {
      kept.append(sitting)
    }

    expect_nothing_carved_over(before)
    expect_replay_of(kept, stride: 1000)
  }

  expect_replay_of(kept, stride: 5)
}

test "the power fails at each write, and keeps any of the pieces that weren't synced" {
  events = drawn_events(5, 200, castles: 100, name_size: 255)
  (layout, partway) = each((Layout.small, 20_000), (Layout.large, 5000))
  record(events[..100], layout: layout)
  if each(false, true) {
    expect not try_to_record(events[100..], faint_after: partway)
  }

  Disk.power_loss_after = each(0..45)
  var is_acknowledged = true
  record(events[100..130]) catch io.Error { .. } { is_acknowledged = false }
  Disk.restart(each(0..6))

  count = reopen().register.summary.events
  expect count == 130 or (count == 100 and not is_acknowledged)
  expect_replay_of(events[..count], stride: 25)

  survived = file()
  next = unrelated_to(events[150])
  record(List.filled(120, next))  // This takes the count past every interrupted sitting's stamp.
  expect_nothing_carved_over(survived)
  expect_replay_of(events[..count] + List.filled(120, next), stride: 25)
}

// A power cut can keep any of a sitting's writes without the others, even high up in the tree.
test "the leavings on just one node of a tall tree never come to count" {
  set_time_limit(120s)
  events = drawn_events(7, 1500, castles: 1200, name_size: 255)
  record(events[..1100])
  expect height() >= 4
  before = file()
  record(events[1100..])
  finished = file()

  size = Layout.small.tablet_size
  later = List.filled(401, unrelated_to(events[1499]))  // This passes the leavings' stamp.
  var branches = 0
  for at in size..before.size by size {
    is_branch = level_of(before[at..]) > 1
    if not is_branch or before[at..at + size] == finished[at..at + size] { continue }
    branches += 1

    Fs.files["stone"] = before
    expect not try_to_record(events[1100..], faint_after: seal_size)  // just the opening seal
    Fs.files["stone"][at..at + size].copy_from(finished[at..at + size])
    record(later)
    expect_replay_of(events[..1100] + later, stride: 750)
  }

  expect branches >= 10
}

test "leavings that come after a long gap on a large tablet are mended too" {
  events = drawn_events(1, 400, castles: 20, name_size: 200)
  record(events[..3], layout: :large)
  expect not try_to_record(events[3..], faint_after: 20_000)
  start = Layout.large.tablet_size
    + marks.end_of_marks(file()[Layout.large.tablet_size..])
    - (20_000 - seal_size)
  gap = each(4096, 8192, 19_000)
  Fs.files["stone"][start..start + gap].fill(marks.blank)

  survived = file()
  record(events[3..], per_sitting: 50)
  expect_nothing_carved_over(survived)
  expect_replay_of(events, stride: 20)
}

// Bytes whose sync failed still read back, so later sittings see them, but a power cut takes them.
test "later sittings don't depend on bytes whose sync failed" {
  events = drawn_events(5, 150, castles: each(1, 100), name_size: each(5, 255))
  before = each(0, 1, 60, 61, 62)  // A small register has room for 61 sittings.
  layout = each(Layout.all)
  record(events[..before], per_sitting: 1, layout: layout)

  Disk.syncs_before_failure = each(0..4)
  expect record(events[before..before + each(1, 30)], layout: layout) fails io.Error { .. }
  Disk.syncs_before_failure = none
  Disk.lose_added_bytes()
  if each(false, true) { Disk.drop_cache() }

  count = reopen().register.summary.events
  later = count + each(3, 20)
  record(events[count..later], per_sitting: 1, layout: layout)
  Disk.restart(0)
  expect_replay_of(events[..later], stride: 5)
}

test "later sittings don't depend on a failed sync in a register that's used again after a faint" {
  events = drawn_events(5, 60, castles: 20, name_size: 255)
  layout = each(Layout.all)
  record(events[..10], layout: layout)
  expect not try_to_record(events[10..11], faint_after: each(5, seal_size, 40))

  Disk.syncs_before_failure = each(0..4)
  expect record(events[10..10 + each(1, 30)]) fails io.Error { .. }
  Disk.syncs_before_failure = none
  Disk.lose_added_bytes()
  if each(false, true) { Disk.drop_cache() }

  count = reopen().register.summary.events
  record(events[count..count + 1])
  Disk.restart(0)
  expect_replay_of(events[..count + 1], stride: 5)
}

test "fainting over the root doesn't make the tree taller" {
  happened = grant(0, "Dover")
  layout = each(Layout.all)
  for _ in 0..20 {
    record([happened], layout: layout)
    expect not try_to_record([happened], faint_after: 45)
  }

  expect height() == 1 and lookup_reads().1 == 1
}

test "a changed byte is reported, and never gives a wrong answer" (
  seed: u8,
  place: u32,
  mark: u8,
  layout: Layout,
) {
  events = drawn_events(seed, 60, castles: 20, name_size: 255)
  record(events, per_sitting: 6, layout: layout)
  at = Int(place) % file().size
  Fs.files["stone"][at] = max(mark, 1)
  expect_replay_of(events, stride: 4) catch Damaged { .. } {}
}

test "a blanked byte in a node isn't taken for a faint, if there hasn't been one" {
  layout = each(Layout.all)
  record(drawn_events(1, 3, castles: 3, name_size: 5), layout: layout)
  Fs.files["stone"][layout.tablet_size + 40] = 0
  var reader = reopen()
  expect reader.realm(day(9)) fails Damaged { tablet: 1 }
}

test "a blanked byte in a node isn't taken for a faint on the day that one was mended" {
  happened = grant(0, "Dover")
  record([happened])
  expect not try_to_record([happened], faint_after: 40)
  record([happened])
  root = reopen().register.summary.root else panic("there are events")
  Fs.files["stone"][root * Layout.small.tablet_size + 40] = 0
  var reader = reopen()
  expect reader.holding("Dover", day(0)) fails Damaged { tablet: root }
}
