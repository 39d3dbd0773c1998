import random
import system { FakeDisk }
import ./blank
import ./format { EarlierVersion }
import ./harness { begin_as_earlier_version, expect_replay_of, record, try_to_record }
import ./marks
import ./samples { drawn_events }
import ./stone { Damaged, Fainted, Layout, open_to_carve, open_to_read }
import ./tablet { heading_end }
import ./version

with Fs, Disk, FileInfo, FileControl = FakeDisk.new()

fn sittings_per_register(layout: Layout) -> Int { tablet.capacity(layout) / (2 * seal_size) }

// Holds sittings that each count one event. Every tenth also cuts a tablet, and makes it the root.
fn hold_sittings(count: Size, faint_after: Size? = none, layout: Layout = :large) {
  var stone = open_to_carve("stone", faint_after, layout)
  var register = find(edit stone)
  for _ in 0..count {
    var summary = Summary { ..register.summary, events: register.summary.events + 1 }
    register.open_sitting(edit stone)
    if summary.events % 10 == 0 {
      var space = register.cut_tablet()
      space.inscribe(edit stone, register.heading(1), "leaf")
      summary.root = space.tablet
    }

    register.close_sitting(edit stone, summary)
  }
}

fn found_register() -> Register {
  var stone = open_to_read("stone")
  find(edit stone)
}

test "the latest seal is found by reading two tablets, however many registers there are" {
  layout = each(Layout.all)
  for events in 1..=3 * sittings_per_register(layout) {
    hold_sittings(1, layout: layout)
    var stone = open_to_read("stone")
    expect find(edit stone).summary.events == events and stone.tablets_read <= 2
  }
}

test "a sitting that's interrupted at any byte doesn't count, and the next one does" {
  // The sitting starts the file, cuts a tablet, or needs a new register.
  layout = each(Layout.all)
  before = each(0, 9, sittings_per_register(layout))
  hold_sittings(before, layout: layout)
  start = copy Fs.files["stone"]
  for strength in 0..layout.tablet_size {
    Fs.files["stone"] = start
    var has_fainted = false
    hold_sittings(1, faint_after: strength, layout: layout) catch Fainted {} { has_fainted = true }
    if not has_fainted { break }

    expect found_register().summary.events == before
    hold_sittings(1)
    expect found_register().summary.events == before + 1 and not found_register().is_interrupted
  }
}

test "a sitting shows as interrupted once its opening seal is finished" {
  hold_sittings(1)
  strength = each(seal_size - 1, seal_size, 2 * seal_size - 1)
  expect hold_sittings(1, faint_after: strength) fails Fainted {}
  expect found_register().is_interrupted == (strength >= seal_size)
}

test "a file that has lost its last tablet is damaged" {
  layout = each(Layout.all)
  hold_sittings(10, layout: layout)
  Fs.files["stone"].truncate(layout.tablet_size)
  expect found_register() fails Damaged { tablet: 1 }
}

test "a gap in a register doesn't hide the seals after it" {
  hold_sittings(5)
  Fs.files["stone"][100] = marks.blank
  expect found_register().summary.events == 5
}

test "some other file isn't taken for blank stone" {
  Fs.files["stone"] = concat([each("a\n", "Dear diary,\n", "\0\0\0\0" + "x".repeat(100))])
  expect found_register() fails Damaged { tablet: 0 }
}

fn just_opened(layout: Layout, earlier: EarlierVersion?) -> List<u8> {
  Fs.files["stone"] = []
  if earlier is some(version) {
    begin_as_earlier_version("stone", layout, version)
  } else {
    expect hold_sittings(1, faint_after: heading_end + seal_size, layout: layout) fails Fainted {}
  }

  Fs.files["stone"]
}

// Each bit of `kept` says whether one of the bytes was carved. After a faint and a power cut, the
// file may end anywhere.
test "a file with no seal is stone just if each mark is one that the first sitting would carve" (
  kept: u64,
  size: u8,
  place: u8,
  mark: u8,
  layout: Layout,
  earlier: EarlierVersion?,
) {
  first_size = heading_end + seal_size
  whole = just_opened(layout, earlier)
  var left = copy whole[..each(1 + Int(size), whole.size)]
  for at in 0..min(first_size, left.size) {
    if (kept >> at) & 1 == 0 or at == first_size - 1 { left[at] = marks.blank }
  }

  Fs.files["stone"] = left
  hold_sittings(1)
  expect found_register().summary.events == 1
    and found_register().summary.version is :with_every_event(_)

  stray = Int(place) % left.size
  left[stray] = mark
  openings = Layout.all.flat_map(other => {
    [just_opened(other, none), just_opened(other, :before_ledger), just_opened(other, :with_ledger)]
  })

  Fs.files["stone"] = left
  is_some_opening = openings.any(other => every at in 0..left.size {
    left[at] == marks.blank or other.get(at) == left[at]
  })

  if mark == marks.blank or mark == whole[stray] or is_some_opening {
    expect found_register().summary.events == 0
  } else {
    expect found_register() fails Damaged { tablet: 0 }
  }
}

test "the first sitting may faint more than once, and then lose the file's end in a power cut" {
  (layout, strength) = (each(Layout.all), each(1..heading_end + seal_size))
  for _ in 0..3 {
    expect hold_sittings(1, faint_after: strength, layout: layout) fails Fainted {}
  }

  size = 2 * layout.tablet_size + each(strength, layout.tablet_size)
  Fs.files["stone"].truncate(size)
  hold_sittings(1)
  expect found_register().summary.events == 1
}

test "the first version may have fainted in its first heading any number of times" {
  for _ in 0..each(15, 16, 17, 32) {
    var stone = open_to_carve("stone", faint_after: 5, if_fresh: :small)
    space = Space { layout: :small, tablet: stone.tablet_count() }
    due = blank.first_marks(space, :before_ledger(marks.first_date))
    expect stone.carve(space.tablet * 4096, due) fails Fainted {}
  }

  hold_sittings(1)
  expect found_register().summary.events == 1
}

// Carves some of a first sitting's opening marks, as any version might on the stone as it stands.
// The very first version only knew small tablets.
fn attempt_first_seal(edit rng: random.Rng) {
  var stone = open_to_carve("stone")
  stone.layout = tablet.layout_of(stone) else Layout.all[rng.below(2)]
  space = Space { layout: stone.layout, tablet: stone.tablet_count() }
  var left = blank.first_marks(space, version.unmended[rng.below(3)])
  left.truncate(rng.below([heading_end, heading_end, left.size][rng.below(3)]))
  if rng.below(4) == 0 and not left.is_empty() { left[rng.below(left.size)] = marks.blank }

  position = space.tablet * stone.layout.tablet_size
  stone.carve(position, left)
  if rng.below(4) == 0 {
    Fs.files["stone"].truncate(position + left.size)  // The power was cut.
  }
}

test "however long a blank file was, and whoever has fainted on it, it's still blank stone" (
  seed: u16,
) {
  set_time_limit(120s)
  var rng = random.new(seed)
  size = 4096 * [0, 12, 14, 15, 16, 30, 31][rng.below(7)] + rng.below(2) * rng.below(4096)
  Fs.files["stone"] = List.filled(size, marks.blank)
  for _ in 0..1 + rng.below(6) {
    attempt_first_seal(edit rng)
    expect found_register().summary == Summary {}
  }

  // A mark that no first sitting carves still shows that it's some other file.
  attempted = copy Fs.files["stone"]
  if not attempted.is_empty() {
    Fs.files["stone"][rng.below(attempted.size.ceil_div(4096)) * 4096] = 'x'
    expect found_register() fails Damaged { .. }
    Fs.files["stone"] = attempted
  }

  events = drawn_events(1, 3, castles: 3, name_size: 5)
  expect not try_to_record(events[..1], faint_after: rng.below(100), layout: :large)
  record(events, layout: :large)
  expect_replay_of(events)
}
