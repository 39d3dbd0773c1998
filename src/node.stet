// A node of the tree is one tablet. Each sitting that adds to it carves one inscription:
//
//     stamp (6 digits) | entries
//
// The stamp is the number of events that the chronicle has once that sitting is closed.
import time { Date }
import ./day
import ./entry { Entry }
import ./inscription
import ./marks
import ./register { Register, count_width }
import ./sheet { Malformed, Sheet }
import ./stone { Damaged, Stone, TabletNumber }
import ./tablet { Level, Space }

pub const leaf_level = 1

// What an inscription takes, apart from its entries.
pub const overhead = inscription.overhead + count_width

// Where to find a node. Only the root has no parent.
pub data Link { tablet: TabletNumber, parent_level: Level? = none }

pub data Node {
  level: Level,
  history: List<Entry>,  // in the order they were carved
  space: Space,
  is_spoiled: Bool,  // an interrupted sitting has carved on it, after `history`
}

pub data Outline { level: Level, space: Space, is_spoiled: Bool }

pub fn text(stamp: Size, entries: [u8]) -> List<u8> {
  concat([marks.number(stamp, count_width), entries])
}

// Reads a node that was reached by a search for `date`.
pub fn read(edit stone: Stone, register: Register, link: Link, date: Date) -> Node {
  var history = List<Entry>(), sheet = Sheet()
  Outline { level, space, is_spoiled } = scan(
    edit stone,
    register,
    link,
    date,
    edit sheet,
    (edit _, is_leaf, entries) => {
      history.append(entry.decode_all(entries, is_leaf) else fail Malformed {})
    },
  )

  Node { level, history, space, is_spoiled }
}

// Puts a node's entries on the sheet, up to the date that was being searched for.
pub fn spread(
  edit stone: Stone,
  register: Register,
  link: Link,
  date: Date,
  edit sheet: Sheet,
) -> Outline {
  until = day.of(date)
  scan(
    edit stone,
    register,
    link,
    date,
    edit sheet,
    (edit open, _, entries) => open.add(entries, until),
  )
}

// Passes `handle` the entries of each of the node's inscriptions that counts.
pub fn scan(
  edit stone: Stone,
  register: Register,
  link: Link,
  date: Date,
  edit sheet: Sheet,
  handle: fn(edit Sheet, Bool, [u8]) fails Malformed,
) -> Outline {
  damaged = Damaged { tablet: link.tablet }
  found = tablet.read(edit stone, link.tablet)
  level = found.heading?.level else fail damaged

  // Levels only go down, so not even a forged file can send a search round in a circle.
  if level < leaf_level or (link.parent_level is some(above) and level != above - 1) {
    fail damaged
  }

  sheet.start_node(is_leaf: level == leaf_level)
  var used = tablet.heading_end
  while found.text_at(used) is some(carved) {
    stamp = marks.read_number(carved, 0, count_width) else fail damaged
    if stamp > register.summary.events { break }
    handle(edit sheet, level == leaf_level, carved[count_width..]) catch Malformed {} {
      fail damaged
    }

    used += carved.size + inscription.overhead
  }

  is_spoiled = not found.is_blank_from(used)
  if is_spoiled and not register.may_meet_spoiled_nodes(date) { fail damaged }
  Outline { level, space: Space { tablet: link.tablet, used }, is_spoiled }
}

// Follows the target of an entry on the sheet of a branch at this level.
pub fn below(target: [u8], level: Level) -> Link {
  number = tablet.read_tablet_number(target, 0) else panic("a sheet checks a branch's pointers")
  Link { tablet: number, parent_level: level }
}

// Follows an entry of a branch at this level.
pub fn child(pointer: Entry, level: Level) -> Link {
  :child(number) = pointer.target else panic("a branch only holds pointers")
  Link { tablet: number, parent_level: level }
}
