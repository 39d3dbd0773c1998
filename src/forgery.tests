// Stone with good checksums that no mason carved. It can give any answer, but it mustn't crash a
// command or keep one busy.
import random
import system { FakeDisk }
import ./entry { Entry }
import ./harness { ask_history, ask_who, record, reopen }
import ./node
import ./register
import ./replay { Asked }
import ./samples { day, drawn_events }
import ./seal { Summary }
import ./stone { Damaged }
import ./survey
import ./tablet { Level }
import ./version { LedgerRoot }

with Fs, Disk, FileInfo, FileControl = FakeDisk.new()

data Forged { level: Level, entries: List<Entry> }

// The nodes go on the tablets from 1 on, and the last is the root.
fn forge(
  nodes: [Forged],
  events: Size = 1,
  is_interrupted: Bool = false,
  ledger: LedgerRoot? = none,
  keeps_every_event: Bool = true,
) {
  var stone = stone.open_to_carve("stone", if_fresh: :small)
  var forger = register.find(edit stone)
  forger.open_sitting(edit stone)
  for forged in nodes {
    var space = forger.cut_tablet(), entries = List<u8>()
    for added in forged.entries { added.encode_onto(edit entries) }
    space.inscribe(edit stone, forger.heading(forged.level), node.text(1, entries))
  }

  summary = Summary {
    events,
    root: nodes.size,
    last_date: day(0),
    version: if keeps_every_event { :with_every_event(ledger) } else { :with_ledger(ledger) },
  }

  forger.close_sitting(edit stone, summary)
  if is_interrupted { forger.open_sitting(edit stone) }
}

// One node at each level, in which each of these castles points to the node below.
fn tower(height: Level, castles: [Text]) -> List<Forged> {
  List.filled_by(height, below => {
    pointers = castles.map(castle => Entry { date: day(0), castle, target: :child(below) })
    Forged { level: below + 1, entries: if below == 0 { [] } else { pointers } }
  })
}

fn record_some() {
  record(drawn_events(1, 60, castles: 40, name_size: 255), per_sitting: 20)
}

test "a node that two pointers lead to is damaged" {
  forge(tower(10, ["", "m"]), is_interrupted: true)
  expect record_some() fails Damaged { tablet: 1 }

  var reader = reopen()
  expect reader.realm(day(0)) fails Damaged { tablet: 1 }
}

test "a seal that counts more events than its tablets could hold is damaged" {
  forge(tower(1, []), events: (1 << 42) - 1)
  expect record_some() fails Damaged { tablet: 0 }
}

test "a root that's too high to be given a parent is damaged" {
  forge(tower(127, List.filled_by(16, i => if i == 0 { "" } else { "z{i}".pad_end(255, '.') })))
  expect record_some() fails Damaged { tablet: 127 }
}

test "a branch with a name that's too long is damaged" {
  forge(tower(2, ["", "z".repeat(4030)]))
  expect record_some() fails Damaged { tablet: 2 }
}

test "a ledger that shares a node with the tree is damaged" {
  ledger = each(1, 2, 3)
  forge(tower(3, [""]), is_interrupted: true, ledger: ledger)
  if each(false, true) { Fs.files["stone"][ledger * 4096 + 4000] = 'm' }  // It's spoiled too.
  expect record_some() fails Damaged { .. }
}

test "whatever the tree's shape, a listing reads no node twice, and nothing crashes" (
  seed: u16,
  keeps_every_event: Bool,
  is_interrupted: Bool,
  is_held: Bool,
) {
  set_time_limit(120s)
  var rng = random.new(seed)
  height = [2, 3, 4, 6][rng.below(4)]
  var nodes = tower(height, [""])
  if is_held {
    nodes[0].entries.push(Entry { date: day(0), castle: "c2", target: :holder("Odo") })
  }

  for below, edit forged in nodes {
    if below == 0 { continue }
    if rng.below(2) == 0 {
      castle = ["c", "c2", "z"][rng.below(3)].pad_end([1, 255, 2000, 4030][rng.below(4)], '.')
      child = if rng.below(2) == 0 { below } else { rng.below(height + 3) }
      forged.entries.push(Entry { date: day(rng.below(2)), castle, target: :child(child) })
    }

    if rng.below(10) == 0 { forged.level = rng.below(128) }
  }

  events = (1 << [1, 1, 12, 42][rng.below(4)]) - 1
  ledger = LedgerRoot.of(rng.below(2) * rng.below(height + 3))
  forge(nodes, events, is_interrupted, ledger, keeps_every_event)
  {
    var reader = reopen()
    _ = reader.realm(day(1)) catch Damaged { .. } { [] }
    expect reader.stone.tablets_read <= 2 + height + 1  // The last may be one that isn't a node.
    _ = reader.holding("c2", day(1))
  } catch Damaged { .. } {}

  { _ = ask_who("c2", day(0)) } catch Damaged { .. } {}

  for asked in [Asked {}, Asked { castle: "c2", from: day(1) }] {
    { _ = ask_history(asked) } catch failure { expect failure is Damaged(_) | survey.Miscount(_) }
  }

  record_some() catch failure { expect failure is Damaged(_) | stone.NotBlank(_) }
}

test "however entries contradict each other, the search for a tenure's end finishes" (seed: u16) {
  var rng = random.new(seed), nodes = List<Forged>()

  // Each level has three nodes, and any of their entries may be for any day and any child.
  for level in 1..=3 {
    for _ in 0..3 {
      entries = List.filled_by(1 + rng.below(4), at => Entry {
        date: day(if at == 0 { rng.below(2) } else { rng.below(9) }),
        castle: if level == 1 { "Dover" } else { "" },
        target: if level == 1 {
          :holder("Odo")
        } else {
          :child(3 * (level - 2) + 1 + rng.below(3))
        },
      })

      nodes.push(Forged { level, entries })
    }
  }

  forge(nodes)
  if ask_who("Dover", day(1))?.until is some(end) { expect end > day(1) }
}
