// How much stone a faint may waste, and how many tablets a lookup may read after one.
import io
import random
import system { FakeDisk }
import ./event { Event }
import ./format { seal_size }
import ./harness { expect_replay_of, lookup_reads, record, reopen, try_to_record }
import ./samples { drawn_events, grant }
import ./stone { Layout }
import ./tablet

with Fs, Disk, FileInfo, FileControl = FakeDisk.new()

fn numbered_grant(number: Int) -> Event { grant(number, "c{number}") }

fn tablets() -> Size { reopen().stone.tablet_count() }

test "a grant that faints and is tried again wastes its leaf if it reached it, and nothing else" {
  strength = each(0, 1, seal_size, seal_size + 1, 2 * seal_size + 20)
  events = List.filled_by(101, number => numbered_grant(number))
  record(events[..1], layout: :large)
  for happened in events[1..] {
    expect not try_to_record([happened], faint_after: strength)
    expect lookup_reads() == (2, 1)
    record([happened])
  }

  expect tablets() == if strength <= seal_size { 2 } else { 102 }
  expect_replay_of(events, stride: 10)
}

test "a mason who never gets past the opening seal wastes no tablet, and slows no lookup" {
  strength = each(0, 1, seal_size - 1, seal_size)
  record([numbered_grant(0)], layout: each(Layout.all))
  for _ in 0..100 {
    expect not try_to_record([numbered_grant(1)], faint_after: strength)
  }

  expect tablets() == 2 and lookup_reads() == (2, 1)
}

test "faints fill a register as sittings do, and then the next one is cut" {
  events = List.filled_by(2, number => numbered_grant(number))
  record(events[..1])
  strength = each(5, seal_size)
  faints = each(117..126)  // A small register has room for 123 seals.
  for _ in 0..faints { expect not try_to_record(events[1..], faint_after: strength) }

  record(events[1..])
  expect_replay_of(events)
  expect lookup_reads().0 <= 2
}

test "each faint in a row adds at most one tablet to a lookup, until a sitting is opened" {
  set_time_limit(120s)
  layout = each(Layout.all)
  record([numbered_grant(0)], layout: layout)
  expect not try_to_record([numbered_grant(1)], faint_after: seal_size + 1)

  // The leaf now has to be copied, so these faint in a fresh leaf or in a fresh register.
  strength = each(0..120)
  for faints in 1..=4 {
    before = tablets()
    _ = try_to_record([numbered_grant(1)], faint_after: strength)
    expect tablets() <= before + 2 and lookup_reads().0 <= 2 + faints and lookup_reads().1 == 1
  }

  record([numbered_grant(1)])
  expect lookup_reads() == (2, 1)
}

// How many of the tablets that were there before have been carved on since, apart from registers.
fn nodes_touched(before: [u8], layout: Layout) -> Int {
  var stone = stone.open_to_read("stone"), touched = 0
  stone.layout = layout
  for number, was in before.chunks(layout.tablet_size).list() {
    start = number * layout.tablet_size
    if Fs.files["stone"][start..start + was.size] == was { continue }
    if tablet.read(edit stone, number).heading?.level != 0 { touched += 1 }
  }

  touched
}

test "a faint in a batch wastes what it had reached, and mending copies only the nodes among that" (
  seed: u8,
  layout: Layout,
) {
  set_time_limit(120s)
  var rng = random.new(seed)
  (count, batch) = if layout is :small { (300, 30) } else { (1500, 150) }
  events = drawn_events(seed, count + batch, castles: 1 + rng.below(count), name_size: 200)
  record(events[..count], per_sitting: 100, layout: layout)
  (before, levels) = (copy Fs.files["stone"], lookup_reads().1)

  record(events[count..])
  needed = tablets()
  Fs.files["stone"] = before

  strength = rng.below(1 + rng.below(400 * batch))
  if try_to_record(events[count..], faint_after: strength) { return }

  fainted = tablets()
  expect fainted <= needed
  expect lookup_reads().0 <= 3 and lookup_reads().1 == levels

  // A copy may be divided in two, and so may each branch above the copies, under a new root.
  touched = nodes_touched(before, layout)
  record([Event { date: events[count].date, castle: "c", holder: "h" }])
  expect tablets() - fainted <= 1 + 2 * touched + 2 * levels + 1
  expect lookup_reads().0 <= 2 and lookup_reads().1 <= levels + 1
}

test "after a power cut, a lookup reads no more than the tablets that the sitting had cut" {
  events = drawn_events(5, 200, castles: 100, name_size: 255)
  record(events[..100])
  before = tablets()
  Disk.power_loss_after = each(0..60)
  record(events[100..]) catch io.Error { .. } {}
  Disk.restart(each(0..3))
  expect lookup_reads().0 <= 2 + tablets() - before

  record([numbered_grant(1000)])
  expect lookup_reads().0 <= 2
}
