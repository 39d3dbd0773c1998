import crc
import system { FakeDisk }
import ./replay { day, history, record, reopen, try_to_record }
import ./stone { Layout, open_to_carve }

with Fs, Disk, FileInfo, FileControl = FakeDisk.new()

test "a forged root that points to itself is damaged" {
  {
    var stone = open_to_carve("stone")
    var forger = register.find(edit stone)
    var space = forger.cut_tablet(), entries = List<u8>()
    Entry { date: day(0), castle: "", target: :child(space.tablet) }.encode_onto(edit entries)
    forger.open_sitting(edit stone)
    space.inscribe(edit stone, forger.heading(2), text(1, entries))
    forger.close_sitting(edit stone, register.Summary { events: 1, root: space.tablet })
  }

  expect record(history(1, 1, castles: 1, name_size: 5)) fails Damaged { tablet: 1 }

  var reader = reopen()
  expect reader.holding("Dover", day(0)) fails Damaged { tablet: 1 }
  expect reader.realm(day(0)) fails Damaged { tablet: 1 }
}

test "a tablet that has been wiped is damaged, and isn't taken for an empty one" {
  layout = each(Layout.all)
  tablet_size = layout.tablet_size
  record(history(1, 3, castles: 3, name_size: 5), layout: layout)
  expect not try_to_record(history(1, 9, castles: 3, name_size: 5)[3..], faint_after: 40)
  record(history(1, 9, castles: 3, name_size: 5)[3..])
  root = reopen().register.summary.root else panic("there are events")

  // Wipe the root, or the register that the root names.
  wiped = each(root, reopen().register.heading(0).register)
  Fs.files["stone"][wiped * tablet_size..(wiped + 1) * tablet_size].fill(marks.blank)
  expect ask() fails Damaged { .. }
}

fn ask() -> Size {
  var reader = reopen()
  reader.realm(day(9)).size
}

// Old stone can't be recarved, so a new layout needs a new heading, and must still read this one.
test "the layout on stone doesn't change by accident" {
  record(history(1, 100, castles: 40, name_size: 100), per_sitting: 10)
  expect crc.crc32(0, Fs.files["stone"]) == 2010836876
}

test "nor does the layout with large tablets" {
  record(history(1, 3000, castles: 700, name_size: 100), per_sitting: 300, layout: :large)
  expect crc.crc32(0, Fs.files["stone"]) == 2251672177
}
