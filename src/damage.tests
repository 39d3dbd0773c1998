// Stone that something other than a mason has changed is reported, and isn't answered from.
import io
import random
import system { FakeDisk }
import ./event { Event }
import ./marks
import ./replay { day, expect_replay_of, history, record, reopen, try_to_record }
import ./scribe
import ./stone { Damaged, Layout }

with Fs, Disk, FileInfo, FileControl = FakeDisk.new()

// A register's heading and its first two seals.
const first_sitting_size = 20 + 2 * 33

fn dover(number: Int, holder: Str) -> Event { Event { date: day(number), castle: "Dover", holder } }

fn holder_of_dover() -> Text? {
  var reader = reopen()
  reader.holding("Dover", day(9))?.holder
}

test "a file that's cut short between two grants doesn't forget the second" {
  record([dover(0, "Odo")], layout: :large)
  end = marks.end_of_marks(Fs.files["stone"])
  record([dover(1, "Hugh")])
  Fs.files["stone"].truncate(end)
  expect holder_of_dover() fails Damaged { tablet: 1 }
  expect record([dover(2, "Alan")]) fails Damaged { tablet: 1 }
}

test "wherever the file is cut, what's missing isn't taken for blank stone" (
  seed: u8,
  layout: Layout,
) {
  set_time_limit(120s)
  var rng = random.new(seed)
  events = history(seed, 90, castles: 30, name_size: 255)
  record(events[..30], per_sitting: 5, layout: layout)
  expect not try_to_record(events[30..], faint_after: rng.below(8000))
  record(events[30..60], per_sitting: 5)
  sealed = Fs.files["stone"].size
  register_at = reopen().register.heading(0).register * layout.tablet_size
  expect not try_to_record(events[60..], faint_after: rng.below(2) * rng.below(1000))
  whole = copy Fs.files["stone"]

  for _ in 0..20 {
    size = whole.size - 1 - rng.below([layout.tablet_size, whole.size][rng.below(2)])
    Fs.files["stone"] = whole[..size]
    if size >= sealed {
      expect_replay_of(events[..60], stride: 20)
    } else if size >= register_at + first_sitting_size {
      expect reopen() fails Damaged { .. }
    } else {
      // The latest seals are gone, and what's left may be just what an earlier faint left.
      expect_replay_of(
        events[..reopen().register.summary.events],
        stride: 20,
      ) catch Damaged { .. } {}
    }
  }
}

test "a load doesn't go on acknowledging events once its file has been emptied" {
  var writer = scribe.open(stone.open_to_carve("stone"))
  writer.draft(dover(0, "Odo"))
  writer.commit()
  Fs.files["stone"].truncate(0)
  writer.draft(dover(1, "Hugh"))
  expect writer.commit() fails io.Error { reason: :changed, .. }
}

test "wherever an open file is cut, nothing more is acknowledged and no answer is wrong" (
  seed: u8,
  layout: Layout,
) {
  set_time_limit(120s)
  var rng = random.new(seed)
  events = history(seed, 90, castles: 30, name_size: 255)
  record(events[..60], per_sitting: 5, layout: layout)
  expect not try_to_record(events[60..], faint_after: each(0, 33))
  whole_size = Fs.files["stone"].size
  size = whole_size - 1 - rng.below(each(layout.tablet_size, 2 * layout.tablet_size))

  if each(false, true) {
    var writer = scribe.open(stone.open_to_carve("stone"))
    for happened in events[60..61 + rng.below(30)] { writer.draft(happened) }
    Fs.files["stone"].truncate(size)
    expect writer.commit() fails io.Error { reason: :changed, .. }
    expect Fs.files["stone"].size < whole_size  // Growing it back would hide the loss.
  } else {
    var reader = reopen()
    Fs.files["stone"].truncate(size)

    // The last tablet is a node that's in use, so the listing comes to the cut.
    expect reader.realm(day(999)) fails io.Error { reason: :changed, .. }
  }
}
