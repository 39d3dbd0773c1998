import crc
import system { FakeDisk }
import ./format { EarlierVersion }
import ./harness { begin_as_earlier_version, expect_replay_of, record, reopen, try_to_record }
import ./samples { day, drawn_events, grant }
import ./stone { Layout, open_to_carve }

with Fs, Disk, FileInfo, FileControl = FakeDisk.new()

test "a forged root that points to itself is damaged" {
  {
    var stone = open_to_carve("stone")
    var forger = register.find(edit stone)
    var space = forger.cut_tablet(), entries = List<u8>()
    Entry { date: day(0), castle: "", target: :child(space.tablet) }.encode_onto(edit entries)
    forger.open_sitting(edit stone)
    space.inscribe(edit stone, forger.heading(2), text(1, entries))
    forger.close_sitting(edit stone, seal.Summary { events: 1, root: space.tablet })
  }

  expect record(drawn_events(1, 1, castles: 1, name_size: 5)) fails Damaged { tablet: 1 }

  var reader = reopen()
  expect reader.holding("Dover", day(0)) fails Damaged { tablet: 1 }
  expect reader.realm(day(0)) fails Damaged { tablet: 1 }
}

test "a tablet that has been wiped is damaged, and isn't taken for an empty one" {
  layout = each(Layout.all)
  tablet_size = layout.tablet_size
  record(drawn_events(1, 3, castles: 3, name_size: 5), layout: layout)
  expect not try_to_record(drawn_events(1, 9, castles: 3, name_size: 5)[3..], faint_after: 40)
  record(drawn_events(1, 9, castles: 3, name_size: 5)[3..])
  root = reopen().register.summary.root else panic("there are events")

  // Wipe the root, or the register that the root names.
  wiped = each(root, reopen().register.heading(0).register)
  Fs.files["stone"][wiped * tablet_size..(wiped + 1) * tablet_size].fill(marks.blank)
  expect ask() fails Damaged { .. }
}

fn ask() -> Size {
  var reader = reopen()
  reader.realm(day(9)).size
}

// Old stone can't be recarved, so a new layout needs a new heading or seal, and must still read
// this one.
test "what's carved on small tablets doesn't change by accident" {
  (is_earlier, checksum) = each((true, 1257472438), (false, 553078487))
  if is_earlier { begin_as_earlier_version("stone", :small, :with_ledger) }
  record(drawn_events(1, 100, castles: 40, name_size: 100), per_sitting: 10)
  expect crc.crc32(0, Fs.files["stone"]) == checksum
}

test "what's carved on large tablets doesn't change by accident" {
  (is_earlier, checksum) = each((true, 1780226279), (false, 337617566))
  if is_earlier { begin_as_earlier_version("stone", :large, :with_ledger) }
  record(drawn_events(1, 3000, castles: 700, name_size: 100), per_sitting: 300, layout: :large)
  expect crc.crc32(0, Fs.files["stone"]) == checksum
}

// Faints partway through each of several runs, and then records it. Returns the stone's checksum.
fn checksum_after_faints(layout: Layout) -> u32 {
  count = if layout is :small { 400 } else { 3000 }
  events = drawn_events(1, count, castles: count / 4, name_size: 100)
  for run in events.chunks(count / 10) {
    expect not try_to_record(run, faint_after: 50 * run.size, layout: layout)
    record(run, per_sitting: 70)
  }

  expect_replay_of(events, stride: count / 20)
  crc.crc32(0, Fs.files["stone"])
}

test "what's carved for a mending and its ledger doesn't change by accident" {
  (layout, checksum) = each((Layout.small, 1613264798), (Layout.large, 228486286))
  expect checksum_after_faints(layout) == checksum
}

// The checksums are those of that version's own stone.
test "stone that an earlier version began is read, carved and mended as it was then" {
  (version, layout, checksum) = each(
    (EarlierVersion.before_ledger, Layout.small, 651879444),
    (EarlierVersion.before_ledger, Layout.large, 1173598929),
    (EarlierVersion.with_ledger, Layout.small, 3647847152),
    (EarlierVersion.with_ledger, Layout.large, 214848901),
  )

  begin_as_earlier_version("stone", layout, version)
  expect checksum_after_faints(layout) == checksum
}

// The entries that were carved on a tablet, whether they count or not, if it's a leaf.
fn leaf_entries(number: TabletNumber) -> List<List<u8>> {
  var stone = stone.open_to_read("stone"), entries = List<List<u8>>(), used = tablet.heading_end
  var found = tablet.read(edit stone, number)
  if found.heading?.level != leaf_level { return [] }
  while found.text_at(stone, used) is some(carved) {
    for line in carved[count_width..].lines() { entries.push(line) }
    used += carved.size + inscription.overhead
  }

  entries
}

// This is `meaning.is_sound`, which the proofs about reading a leaf take as given.
test "a reference is to its castle's latest naming, and isn't dated before it" (seed: u8) {
  set_time_limit(120s)
  events = drawn_events(seed, 3000, castles: 1 + 3 * Int(seed), name_size: 120)
  for number, run in events.chunks(300).list() {
    if number % 3 == 1 { expect not try_to_record(run, faint_after: 5000) }
    record(run, per_sitting: 70, layout: :large)
  }

  var references = 0
  for number in 0..reopen().stone.tablet_count() {
    var namings = List<(List<u8>, Date?)>(), latest = Map<List<u8>, Int>()
    for line in leaf_entries(number) {
      (date, castle) = (marks.read_date(line, 0), line[marks.date_width..].cut('\t').0)
      if castle.is_empty() {
        naming = marks.read_number(line, marks.date_width + 1, 2) else panic("it has a number")
        expect latest[namings[naming].0] == naming
        expect date is some(referred_on)
          and namings[naming].1 is some(named_on)
          and named_on <= referred_on
        references += 1
      } else {
        latest[castle] = namings.size
        namings.push((castle, date))
      }
    }
  }

  expect references > 0
}

test "a castle that's held is only named once on its leaf, even by a later run" {
  for number in 0..3 { record([grant(number, "Dover")], layout: :large) }

  expect leaf_entries(1).map(line => line.contains("Dover")) == [true, false, false]
}
