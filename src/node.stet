// A node of the tree is one tablet. Each sitting that adds to it carves one inscription, or several
// if it has many entries:
//
//     stamp (6 digits) | entries
//
// The stamp is the number of events that the chronicle has once that sitting is closed. On stone
// that keeps every event, the entries that were copied to a leaf have inscriptions of their own,
// with a stamp of 0. Each of a leaf's other entries is an event.
import time { Date }
import ./day as days
import ./entry { Entry }
import ./inscription
import ./leavings
import ./marks
import ./register { Register }
import ./seal { count_width }
import ./sheet { Malformed, Row, Sheet }
import ./stone { Damaged, Stone, TabletNumber }
import ./tablet { Level, Space, Tablet }

pub const leaf_level = 1

// Copies needn't say when they count, since nothing leads to their leaf until they do.
pub const copy_stamp = 0

// What an inscription takes, apart from its entries.
pub const overhead = inscription.overhead + count_width

// Where to find a node. Only the root has no parent.
pub data Link { tablet: TabletNumber, parent_level: Level? = none }

// Levels only go down, so not even a forged file can send a search round in a circle.
pub fn Link.may_lead_to(self, level: Level) -> Bool {
  level >= leaf_level and not (@parent_level is some(above) and level != above - 1)
}

// The nodes that a walk of the whole tree has reached. On any one date, just one pointer leads to
// each. A forged file with more could double the walk at every level.
pub type Walk { reached: Set<TabletNumber> = Set() }

pub fn Walk.new() -> Walk { Walk {} }

pub fn Walk.reach(edit self, link: Link) {
  if not @reached.add(link.tablet) { fail Damaged { tablet: link.tablet } }
}

pub data Outline {
  level: Level,
  space: Space,
  is_spoiled: Bool,  // an interrupted sitting has carved on it, after the entries that count
  later_stamps: List<Size>,  // those of any whole inscriptions there
}

pub fn text(stamp: Size, entries: [u8]) -> List<u8> {
  claim marks.read_number(result, 0, count_width) == stamp and result[count_width..] == entries

  digits = marks.number(stamp, count_width)
  concat([digits, entries])
}

// Puts a node's entries on the sheet, up to the date that was being searched for.
pub fn spread(
  edit stone: Stone,
  register: Register,
  link: Link,
  date: Date,
  edit sheet: Sheet,
) -> Outline {
  // Whatever the tablet holds, only the count of tablets that were read could overflow.
  claim never panics except [Stone.count_tablet_read]

  // Nothing that happened after that day is on the sheet.
  claim if succeeds {
    every fact in sheet.facts() { fact.day <= days.of(date) }
  }

  until = days.of(date)
  scan(edit stone, register, link, date, edit sheet, (edit open, entries) => {
    open.add(entries, until)
  })
}

// Reads a node that was reached by a search for `date`, and passes `handle` the entries of each
// inscription that counts.
pub fn scan(
  edit stone: Stone,
  register: Register,
  link: Link,
  date: Date,
  edit sheet: Sheet,
  handle: fn(edit Sheet, [u8]) fails Malformed,
) -> Outline {
  found = scan_to(edit stone, register, link, none, edit sheet, (edit open, _, entries) => {
    handle(edit open, entries)
  })

  leavings.screen(register, found, date)
  found
}

// Passes `handle` the stamp and entries of each inscription that seems to count, as far as `end` if
// there is one. It's for the caller to say whether the node may be spoiled.
pub fn scan_to(
  edit stone: Stone,
  register: Register,
  link: Link,
  end: Int?,
  edit sheet: Sheet,
  handle: fn(edit Sheet, Size, [u8]) fails Malformed,
) -> Outline {
  damaged = Damaged { tablet: link.tablet }
  var found = tablet.read(edit stone, link.tablet)
  level = found.heading?.level else fail damaged
  if not link.may_lead_to(level) { fail damaged }

  sheet.start_node(is_leaf: level == leaf_level)
  var used = tablet.heading_end
  while used != end and found.text_at(stone, used) is some(carved) {
    invariant used <= stone.layout.tablet_size == found.size

    stamp = marks.read_number(carved, 0, count_width) else fail damaged
    if stamp > register.summary.events { break }
    handle(edit sheet, stamp, carved[count_width..]) catch Malformed {} { fail damaged }

    used += carved.size + inscription.overhead
  }

  is_spoiled = not found.is_blank_from(stone, used)
  Outline {
    level,
    space: Space { layout: stone.layout, tablet: link.tablet, used },
    is_spoiled,
    later_stamps: if is_spoiled { stamps_on(edit found, stone, used).found } else { [] },
  }
}

// The stamps of a run of whole inscriptions, without repeats, and whether no mark follows the last.
pub data Stamps { found: List<Size> = [], ends_whole: Bool = true }

// Reads a node from `start` on, and steps over whatever isn't a whole inscription.
pub fn stamps_on(edit node: Tablet, stone: Stone, start: Size) -> Stamps {
  end = node.blank_from(stone, start)
  var found = List<Size>(), at = start, whole_to = start
  while at < end {
    text: [u8] = node.text_at(stone, at) catch Damaged { .. } { none } else []

    // After a gap this may be the middle of a name, which could mimic anything but a newline.
    if (at == whole_to or text.ends_with("\n"))
        and marks.read_number(text, 0, count_width) is some(stamp) {
      if found.last() != stamp { found.push(stamp) }
      at += text.size + inscription.overhead
      whole_to = at
    } else {
      at += 1
    }
  }

  Stamps { found, ends_whole: whole_to >= end }
}

// The tablet that's the target of an entry on a branch's sheet.
pub fn pointed_to(target: [u8]) -> TabletNumber {
  tablet.read_tablet_number(target, 0) else panic("a sheet checks a branch's pointers")
}

// Those of a branch's pointers that have covered the castle, one after another.
pub fn pointers_for(castle: [u8], sheet: Sheet, pointers: [Row]) -> List<Row> {
  var covering = List<Row>()
  for pointer in pointers {
    low = sheet.bytes(pointer.castle)
    if castle.less(low) { continue }
    if covering.last() is some(latest) {
      if low.less(sheet.bytes(latest.castle)) { continue }

      // A child's range never changes, so if this one is nearer, that one never had the castle.
      if low != sheet.bytes(latest.castle) { _ = covering.pop() }
    }

    covering.push(pointer)
  }

  covering
}

// The row is one that's in force, so it isn't a forfeit.
pub fn entry_for(sheet: Sheet, row: Row) -> Entry {
  target = sheet.bytes(row.target)
  Entry {
    date: days.to_date(row.day),
    castle: sheet.bytes(row.castle).utf8() else panic("a sheet checks its names"),
    target: if sheet.is_leaf {
      :holder(target.utf8() else panic("a sheet checks its names"))
    } else {
      :child(pointed_to(target))
    },
  }
}

// Follows an entry of a branch at this level.
pub fn child(pointer: Entry, level: Level) -> Link {
  :child(number) = pointer.target else panic("a branch only holds pointers")
  Link { tablet: number, parent_level: level }
}
