// Tenures that outlast many leaves. survey.tests compares generated histories with a replay.
import system { FakeDisk }
import ./event { Event, Name }
import ./format { EarlierVersion }
import ./harness { begin_as_earlier_version, record, reopen, try_to_record }
import ./replay { plain_citation }
import ./samples

with Fs, Disk, FileInfo, FileControl = FakeDisk.new()

// Dover is granted on the first day, and then Deal fills their leaf every few days.
fn quiet_dover(days: Size) -> List<Event> {
  List.filled_by(days, number => Event {
    date: samples.day(number),
    castle: if number == 0 { "Dover" } else { "Deal".pad_end(255, '.') },
    holder: if number == 0 { "Odo" } else { "h".repeat(255) },
  })
}

// Checks the answer about the first day. Returns how many tablets it takes beyond one lookup's.
fn extra_reads(events: [Event], castle: Str) -> Int {
  var plain = reopen(), citing = reopen()
  _ = plain.holding(castle, samples.day(0))
  cited = find(edit citing, castle, samples.day(0))
  expect cited is not none and cited == plain_citation(events, castle, samples.day(0))
  citing.stone.tablets_read - plain.stone.tablets_read
}

test "a tenure may end on any day, even one on which its leaf is retired" {
  earlier: EarlierVersion? = each(none, :before_ledger, :with_ledger)
  ending: List<Name?> = each([none], ["Odo"], ["h".repeat(255)], [none, "Odo"])
  for at in 1..40 {
    Fs.files["stone"] = []
    if earlier is some(version) { begin_as_earlier_version("stone", :small, version) }
    var events = quiet_dover(40)
    castle = "Dover".pad_end(255, '.')  // Its own event is often the one that doesn't fit.
    events[0].castle = castle
    ended = ending.map(holder => Event { date: samples.day(at), castle, holder })
    events = events[..at] + ended + events[at + 1..]
    record(events)
    expect extra_reads(events, castle) <= if at < 7 { 0 } else { 5 }
  }
}

test "a tenure that outlasts a thousand leaves takes a few more tablets" {
  set_time_limit(120s)
  if each(false, true) { begin_as_earlier_version("stone", :small, :before_ledger) }
  var events = quiet_dover(7000)
  ends = [30, 500, 1499, 2000, 3333, 3500, 5000, 6500, 6990, 6999]
  for end in ends {
    events[end] = Event { date: samples.day(end), castle: "{end}", holder: none }
  }

  events = ends.map(end => Event { date: samples.day(0), castle: "{end}", holder: "Odo" }) + events
  record(events)
  expect reopen().stone.tablet_count() > 1000

  expect extra_reads(events, "Dover") <= 3
  for end in ends { expect extra_reads(events, "{end}") <= 16 }
}

test "a tenure whose leaf was spoiled every day takes a few more tablets" {
  set_time_limit(120s)
  var events = quiet_dover(140)
  end = each(20, 77, 138, 139)
  events[end] = Event { date: samples.day(end), castle: "Dover", holder: none }
  record(events[..12])
  for happened in events[12..] {
    // This finishes its inscription on the leaf, but not its closing seal.
    expect not try_to_record([Event { ..happened, castle: "Dover", holder: "lost" }], 70)
    record([happened])
  }

  // That's the last leaf and the first, seven halvings, and the ledger.
  expect extra_reads(events, "Dover") <= 10
}
