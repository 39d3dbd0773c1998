import system { FakeDisk }
import ./annals { Filter }
import ./event { Event }
import ./format { level_of }
import ./harness { expect_replay_of, height, holder_of_dover, record, reopen, try_to_record }
import ./marks
import ./samples { day, grant, many_castles }
import ./stone { Damaged, Layout }
import ./survey

with Fs, Disk, FileInfo, FileControl = FakeDisk.new()

const tablet_size = Layout.small.tablet_size

// Enough to finish the opening seal and begin on a node.
const spoiling = 40

// The holder is named after the day.
fn dated_grant(number: Int, castle: Str) -> Event { grant(number, castle, "h{number}") }

// Grants Dover on each of these days, and spoils its leaf first.
fn faint_daily(days: Size) -> List<Event> {
  var events = many_castles()
  record(events)
  for number in 1..=days {
    expect not try_to_record([dated_grant(number, "Dover")], faint_after: spoiling)
    record([dated_grant(number, "Dover")])
    events.push(dated_grant(number, "Dover"))
  }

  events
}

fn ledger_root() -> Size {
  :with_every_event(some(root)) = reopen().register.summary.version else panic("a node was spoiled")
  root
}

test "a ledger outgrows its tablet, and a lookup reads one more for each of its levels" {
  set_time_limit(120s)
  events = faint_daily(300)
  expect level_of(Fs.files["stone"][ledger_root() * tablet_size..]) == 2
  expect_replay_of(events)

  levels = height()
  for number in 1..=300 {
    var reader = reopen()
    _ = reader.holding("Dover", day(number))
    expect reader.stone.tablets_read == 2 + levels + if number < 299 { 2 } else { 0 }
  }

  // A history looks up every node, but reads each of the ledger's tablets once.
  var surveyed = reopen()
  _ = survey.history(edit surveyed, Filter {})
  expect surveyed.stone.tablets_read <= surveyed.stone.tablet_count()
}

test "the mason faints all through a mending that adds to the ledger" {
  set_time_limit(120s)
  events = faint_daily(3) + [dated_grant(6, "Dover")]
  expect not try_to_record([dated_grant(6, "York")], faint_after: spoiling)
  start = copy Fs.files["stone"]
  var strength = 0
  while not try_to_record([dated_grant(6, "York")], faint_after: strength) {
    record([dated_grant(6, "Dover")])
    expect_replay_of(events, stride: 2)
    Fs.files["stone"] = start
    strength += if strength < 200 { 1 } else { 101 }
  }
}

test "marks that the ledger loses are damage to the questions that need it, and to no others" {
  _ = faint_daily(4)
  start = ledger_root() * tablet_size
  end = start + marks.end_of_marks(Fs.files["stone"][start..start + tablet_size])
  from = start + each(0, 20, 30, 40)
  to = each(from + 1, end)
  Fs.files["stone"][from..to].fill(marks.blank)
  expect holder_of_dover(4) == "h4"

  // The leaf for this day is the ledger's last entry.
  expect holder_of_dover(2) fails Damaged { .. }
}

test "a spoiled leaf doesn't answer for its copy if their parent loses its last inscription" {
  record(many_castles() + [dated_grant(1, "Dover")])
  root = reopen().register.summary.root else panic("there are events")
  start = root * tablet_size
  end = start + marks.end_of_marks(Fs.files["stone"][start..start + tablet_size])
  expect not try_to_record([dated_grant(2, "Dover")], faint_after: spoiling)
  record([dated_grant(2, "Dover"), dated_grant(3, "Dover")])

  Fs.files["stone"][end..start + tablet_size].fill(marks.blank)
  expect holder_of_dover(each(1, 2, 3)) fails Damaged { .. }
}

test "a spoiled leaf doesn't say that a tenure still stands if its parent loses its last inscription" {
  record(many_castles() + [dated_grant(1, "Dover"), dated_grant(2, "Deal")])
  root = reopen().register.summary.root else panic("there are events")
  start = root * tablet_size
  end = start + marks.end_of_marks(Fs.files["stone"][start..start + tablet_size])
  expect not try_to_record([dated_grant(3, "Dover")], faint_after: spoiling)
  record([dated_grant(4, "Dover")])

  Fs.files["stone"][end..start + tablet_size].fill(marks.blank)
  expect holder_of_dover(0) is none
  expect holder_of_dover(1) fails Damaged { .. }
}

test "a castle isn't confused with a tablet that has its number for a name" {
  events = many_castles() + List.filled_by(40, i => dated_grant(1 + i, "{i % 20}"))
  record(events[..50])
  for happened in events[50..] {
    expect not try_to_record([happened], faint_after: spoiling)
    record([happened])
  }

  expect_replay_of(events)
}
