// Stone that something other than a mason has changed is reported, and isn't answered from.
import system { FakeDisk }
import ./event { Event }
import ./marks
import ./replay { day, record, reopen }
import ./stone { Damaged }

with Fs, Disk, FileInfo, FileControl = FakeDisk.new()

fn dover(number: Int, holder: Str) -> Event { Event { date: day(number), castle: "Dover", holder } }

fn holder_of_dover() -> Text? {
  var reader = reopen()
  reader.holding("Dover", day(9))?.holder
}

test "a file that's cut short between two grants doesn't forget the second" {
  record([dover(0, "Odo")], layout: :large)
  end = marks.end_of_marks(Fs.files["stone"])
  record([dover(1, "Hugh")])
  Fs.files["stone"].truncate(end)
  expect holder_of_dover() fails Damaged { tablet: 1 }
  expect record([dover(2, "Alan")]) fails Damaged { tablet: 1 }
}
