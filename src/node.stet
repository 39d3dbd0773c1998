// A node of the tree is one tablet. Each sitting that adds to it carves one inscription:
//
//     stamp (6 digits) | entries
//
// The stamp is the number of events that the chronicle has once that sitting is closed.
import time { Date }
import ./entry { Entry }
import ./inscription
import ./marks
import ./register { Register, count_width }
import ./stone { Damaged, Stone, TabletNumber }
import ./tablet { Level, Space }

pub const leaf_level = 1

// What an inscription takes, apart from its entries.
pub const overhead = inscription.overhead + count_width

// Where to find a node. Only the root has no parent.
pub data Link { tablet: TabletNumber, parent_level: Level? = none }

pub data Node {
  level: Level,
  history: List<Entry>,  // in the order they were carved
  space: Space,
  is_spoiled: Bool,  // an interrupted sitting has carved on it, after `history`
}

pub fn text(stamp: Size, entries: [u8]) -> List<u8> {
  concat([marks.number(stamp, count_width), entries])
}

// Reads a node that was reached by a search for `date`.
pub fn read(edit stone: Stone, register: Register, link: Link, date: Date) -> Node {
  damaged = Damaged { tablet: link.tablet }
  found = tablet.read(edit stone, link.tablet)
  level = found.heading?.level else fail damaged

  // Levels only go down, so not even a forged file can send a search round in a circle.
  if level < leaf_level or (link.parent_level is some(above) and level != above - 1) {
    fail damaged
  }

  var history = List<Entry>(), used = tablet.heading_end
  while found.text_at(used) is some(carved) {
    stamp = marks.read_number(carved, 0, count_width) else fail damaged
    if stamp > register.summary.events { break }
    history.append(entry.decode_all(carved[count_width..], level == leaf_level) else fail damaged)
    used += carved.size + inscription.overhead
  }

  is_spoiled = not found.is_blank_from(used)
  if is_spoiled and not register.may_meet_spoiled_nodes(date) { fail damaged }
  Node { level, history, space: Space { tablet: link.tablet, used }, is_spoiled }
}

// Follows an entry of a branch at this level.
pub fn child(pointer: Entry, level: Level) -> Link {
  :child(number) = pointer.target else panic("a branch only holds pointers")
  Link { tablet: number, parent_level: level }
}
