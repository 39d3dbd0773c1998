// Where the line falls between lost seals and faints. damage.tests draws whole histories.
import io
import random
import system { FakeDisk }
import ./format { seal_size }
import ./harness { ask_who, expect_replay_of, record, try_to_record }
import ./inscription
import ./marks
import ./samples { day, grant, many_castles }
import ./stone { Layout }

with Fs, Disk, FileInfo, FileControl = FakeDisk.new()

const tablet_size = Layout.small.tablet_size

fn counted() -> Size {
  var opened = stone.open_to_read("stone")
  open(edit opened).summary.events
}

fn place_of(text: Str) -> Size {
  Fs.files["stone"].find_last_bytes(text) else panic("it was carved")
}

test "a lookup goes by as much of a closing seal as is left" {
  record(many_castles())
  record([grant(0, "a"), grant(0, "z")], per_sitting: 1)

  // The first digit of the count is the seal's fifteenth byte.
  kept = each(0..seal_size)
  Fs.files["stone"][tablet.heading_end + 3 * seal_size + kept..tablet_size].fill(marks.blank)
  expect counted() fails Damaged { tablet: 0 }
  if kept < 15 {
    expect ask_who("z", day(0)) is none  // README.md gives this limit.
  } else {
    expect ask_who("z", day(0)) fails Damaged { tablet: 0 }
  }
}

test "sittings that were left open are counted across registers" {
  faints = each(0..=2)
  var events = many_castles()
  record(events)

  // A small register holds 61 sittings.
  events.append(List.filled(each(58, 59, 60), grant(0, "g")))
  record(events[30..], per_sitting: 1)

  // Each has a stamp of its own, and spoils a leaf before it gets to a fresh tablet.
  for number in 1..=faints {
    expect not try_to_record(
      List.filled(number, grant(0, ["a", "m"][number - 1])),
      seal_size + 50 * number,
    )
    expect counted() == events.size
  }

  expect_replay_of(events, stride: 50)
}

test "two sittings don't pass for one that was opened in a fresh register" {
  record(many_castles())
  record(List.filled(60, grant(0, "g")), per_sitting: 1)
  start = Fs.files["stone"].size
  record([grant(0, "a"), grant(0, "z")], per_sitting: 1)
  Fs.files["stone"][start + tablet.heading_end + seal_size..start + tablet_size].fill(marks.blank)
  expect counted() fails Damaged { tablet: start / tablet_size }
}

test "a damaged leaf stops other leaves' grants only if it could hide a later sitting" {
  record(many_castles())
  record([grant(0, "z", "Alan"), grant(0, "z", "Hugh")], per_sitting: 1)
  (mark, start) = (each(marks.blank, '?'), copy Fs.files["stone"])

  at = place_of("Alan") - each(0..15)  // That goes back to the inscription's first byte.
  Fs.files["stone"][at] = mark
  record([grant(0, "a")])
  expect counted() == 33

  Fs.files["stone"] = start
  at_end = place_of("Hugh")
  Fs.files["stone"][at_end] = mark
  expect counted() fails Damaged { tablet: at_end / tablet_size }
}

test "a lost mark doesn't pass for leavings if an inscription that counts comes after it" {
  record([grant(0, "Dover", "Alan"), grant(0, "Dover", "Hugh")], per_sitting: 1)
  expect not try_to_record([grant(0, "York")], faint_after: each(seal_size, 40, 70))
  at = place_of("Alan")
  Fs.files["stone"][at..at + 1].fill(marks.blank)
  expect ask_who("Dover", day(0)) fails Damaged { tablet: 1 }
  expect record([grant(0, "York")]) fails Damaged { tablet: 1 }
}

// A holder whose name is a whole inscription, if it's carved at this position. The letter is part
// of its stamp.
fn mimic(position: Size, letter: Str) -> Text {
  for number in 0..1_000_000 {
    // With 66 bytes of text, the size's digits are one character, and their check begins another.
    text = concat([[0x80], "€{letter}{number.zero_pad(60)}"])
    if inscription.encode(text, position).utf8() is some(name) and not name.has('\n') {
      return name
    }
  }

  panic("no checksum was UTF-8")
}

test "names that mimic inscriptions don't make a faint pass for damage" {
  record([grant(0, "Dover")])
  at = marks.end_of_marks(Fs.files["stone"]) + inscription.head_size + 6 + 4 + "York\t".size
  first = mimic(at, "é")
  second = mimic(at + first.size + 1 + 4 + "York\t".size, "è")
  lost = [grant(0, "York", first), grant(0, "York", second), grant(0, "York")]
  expect not try_to_record(lost, faint_after: seal_size + 30 + first.size + second.size)
  expect counted() == 1
  expect_replay_of([grant(0, "Dover")])
}

test "no run of faints and power cuts is taken for lost seals" (seed: u16, layout: Layout) {
  set_time_limit(120s)
  var rng = random.new(seed), kept = many_castles()
  record(kept, layout: layout)
  record(List.filled(55, grant(0, "g")), per_sitting: 1)  // A small register soon fills.
  kept.append(List.filled(55, grant(0, "g")))
  for attempt in 0..20 {
    sitting =
      List.filled_by(1 + rng.below(12), _ => grant(0, kept[rng.below(30)].castle, "h{attempt}"))
    if rng.below(2) == 0 {
      _ = try_to_record(sitting, faint_after: rng.below(1 << (6 + rng.below(8))))
    } else {
      Disk.power_loss_after = rng.below(20)
      record(sitting) catch io.Error { .. } {}
      Disk.restart(rng.below(1000))
      Disk.power_loss_after = -1
    }

    if counted() > kept.size { kept.append(sitting) }
    expect_replay_of(kept, stride: 1000)
  }
}
