// Tells what interrupted sittings left on the nodes from the work of sittings whose seals are lost.
//
// Both have stamps that the latest seal doesn't count. But a sitting uses just one stamp, carves no
// node until its opening seal is finished, and never carves on a node that another has spoiled.
import ./inscription
import ./marks
import ./seal { count_width }
import ./stone { Damaged, Stone, TabletNumber }
import ./tablet { Tablet }

// The stamps of a run of whole inscriptions, without repeats, and whether no mark follows the last.
pub data Stamps { found: List<Size> = [], ends_whole: Bool = true }

// Reads a node from `start` on, and steps over whatever isn't a whole inscription.
pub fn stamps_on(edit node: Tablet, stone: Stone, start: Size) -> Stamps {
  end = node.blank_from(stone, start)
  var found = List<Size>(), at = start, whole_to = start
  while at < end {
    text: [u8] = node.text_at(stone, at) catch Damaged { .. } { none } else []

    // After a gap this may be the middle of a name, which could mimic anything but a newline.
    if (at == whole_to or text.ends_with("\n"))
        and marks.read_number(text, 0, count_width) is some(stamp) {
      if found.last() != stamp { found.push(stamp) }
      at += text.size + inscription.overhead
      whole_to = at
    } else {
      at += 1
    }
  }

  Stamps { found, ends_whole: whole_to >= end }
}

// The stamps that a command has met beyond the latest seal, and what the register allows of them.
pub data Tally {
  register: TabletNumber = 0,
  events: Size = 0,  // the latest seal's count
  // How many were opened since one was closed, or none if an earlier register may have more.
  sittings: Size? = 0,
  last_stamp: List<u8> = [],  // any digits of its stamp that the last one left in its closing seal
  met: Set<Size> = Set(),
}

// The stamps are those after what counts, on a node that's in use.
pub fn Tally.add_spoiled(edit self, node: TabletNumber, stamps: [Size]) {
  // If one of them counts, the marks before it weren't left unfinished, but were lost.
  if stamps.any(stamp => stamp <= @events) { fail Damaged { tablet: node } }
  @add(stamps)
}

// The tablet was cut since a sitting was last closed.
pub fn Tally.add_unsealed(edit self, edit unsealed: Tablet, stone: Stone) {
  if unsealed.heading?.level == 0 { return }  // It's a register.
  @add(stamps_on(edit unsealed, stone, tablet.heading_end).found.filter(stamp => stamp > @events))
}

fn Tally.add(edit self, stamps: [Size]) {
  @met.extend(stamps)
  if stamps.size > 1 or not @is_explained() { fail Damaged { tablet: @register } }
}

// Sets the count of sittings, once the earlier registers have been read.
pub fn Tally.allow(edit self, sittings: Size) {
  @sittings = sittings
  @add([])
}

fn Tally.is_explained(self) -> Bool {
  sittings = @sittings else return true
  may_have_last = @met.any(stamp => marks.is_part_of(@last_stamp, marks.number(stamp, count_width)))
  @met.is_empty() or @met.size <= if may_have_last { sittings } else { sittings - 1 }
}
