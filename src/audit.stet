// Looks for the work of sittings whose seals have been lost. A register that has lost its end can
// look just as it once did, so only the nodes can show that its latest seal isn't the latest.
//
// That work looks like a faint's leavings, since both have stamps that the seal doesn't count. But
// a sitting uses just one stamp, carves no node until its opening seal is finished, and never
// carves on a node that another has spoiled. So more stamps than open sittings mean damage.
//
// Every command keeps a tally of those stamps, but they don't all look as far:
// - Each starts with the tablets that led it to the seal, in `start_tally`.
// - A question adds the spoiled nodes that it meets. If it's about every castle and reaches the
//   last date, it meets every node that's in use, and adds the rest by `Tally.add_all_unsealed`.
// - `status` and the writers look everywhere, in `open`.
import ./day
import ./latest { Latest }
import ./marks
import ./node { Link, leaf_level }
import ./register { Register }
import ./seal { Summary, count_width, parse_seal, slot_start, slots_used, unfinished_count }
import ./sheet { Sheet }
import ./stone { Damaged, Stone, TabletNumber }
import ./tablet { Tablet, heading_end }

// The stamps that a command has met beyond the latest seal, and what the register allows of them.
pub type Tally {
  register: TabletNumber = 0,
  sealed: Summary = Summary {},
  // How many were opened since one was closed, or none if an earlier register may have more.
  open_sittings: Size? = 0,
  last_stamp: List<u8> = [],  // any digits of its stamp that the last one left in its closing seal
  met: Set<Size> = Set(),
}

// The tally for blank stone.
pub fn Tally.new() -> Tally { Tally {} }

// It reads at most one more tablet, which is all that a lookup can spare.
pub fn start_tally(edit stone: Stone, edit last: Latest, tablet_count: TabletNumber) -> Tally {
  (sealed, register) = (last.seal.summary, last.register.number)
  var tally = Tally { register, sealed }
  if last.seal.is_opening {
    (sittings, are_all) = openings(edit last.register, stone, last.slot + 1, sealed.events)
    tally.open_sittings = if are_all { sittings } else { none }
    tally.last_stamp = unfinished_count(last.register, stone, last.slot + 1)
  }

  if last.led_from >= sealed.tablets and edit last.node is some(unsealed) {
    // No sitting is open, so the one that cut this node has lost its seals.
    if not last.seal.is_opening { fail Damaged { tablet: register } }

    // If several sittings cut tablets, the first and the last of those have different stamps.
    tally.add_unsealed(edit unsealed, stone)
    first = max(sealed.tablets, register + 1)
    if first < last.led_from and last.led_from == tablet_count - 1 {
      unsealed.turn_to(edit stone, first)
      tally.add_unsealed(edit unsealed, stone)
    }
  }

  tally
}

// The stamps are those after what counts, on a node that's in use.
pub fn Tally.add_spoiled(edit self, number: TabletNumber, stamps: [Size]) {
  // If one of them counts, the marks before it weren't left unfinished, but were lost.
  if stamps.any(stamp => stamp <= @sealed.events) { fail Damaged { tablet: number } }
  @add_stamps_of_node(stamps)
}

// Adds every tablet that the latest seal doesn't count, and counts the open sittings if
// `start_tally` couldn't.
pub fn Tally.add_all_unsealed(edit self, edit stone: Stone) {
  var registers = Set<TabletNumber>()
  for number in @sealed.tablets..TabletNumber(stone.tablet_count()) {
    var unsealed = tablet.read(edit stone, number)
    @add_unsealed(edit unsealed, stone)
    if unsealed.heading is some(heading) { registers.add(heading.register) }
  }

  if @open_sittings is none {
    @open_sittings = count_open_sittings(edit stone, @sealed, registers)
    @check()  // The stamps that were met so far had no count to be held against.
  }
}

// The tablet was cut since a sitting was last closed.
fn Tally.add_unsealed(edit self, edit unsealed: Tablet, stone: Stone) {
  if unsealed.heading?.level == 0 { return }  // It's a register.
  stamps = node.stamps_on(edit unsealed, stone, heading_end).found
  @add_stamps_of_node(stamps.filter(stamp => stamp > @sealed.events))
}

fn Tally.add_stamps_of_node(edit self, stamps: [Size]) {
  @met.extend(stamps)

  // A second sitting only carves on the same node if the first was closed.
  if stamps.size > 1 { fail Damaged { tablet: @register } }
  @check()
}

// Fails unless each stamp that was met can belong to an open sitting of its own.
fn Tally.check(self) {
  sittings = @open_sittings else return

  // If the last sitting's closing seal shows a stamp that's none of these, they all have to belong
  // to the sittings before it.
  may_have_last = @met.any(stamp => marks.is_part_of(@last_stamp, marks.number(stamp, count_width)))
  candidates = if may_have_last { sittings } else { sittings - 1 }
  if not @met.is_empty() and @met.size > candidates { fail Damaged { tablet: @register } }
}

// Counts them in these registers, and in the one in which a sitting was last closed.
fn count_open_sittings(
  edit stone: Stone,
  sealed: Summary,
  take registers: Set<TabletNumber>,
) -> Size {
  // The last tablet that's counted names that one.
  if sealed.tablets > 0 and tablet.read(edit stone, sealed.tablets - 1).heading is some(heading) {
    registers.add(heading.register)
  }

  var sittings: Size = 0
  for number in registers {
    var register = tablet.read(edit stone, number)
    slots = slots_used(stone.layout, register.blank_from(stone, heading_end))
    sittings += openings(edit register, stone, slots, sealed.events).0
  }

  sittings
}

// How many sittings were opened in these first slots since the count of events reached `events`,
// and whether that shows that none was opened in an earlier register.
fn openings(edit register: Tablet, stone: Stone, slots: Size, events: Size) -> (Size, Bool) {
  var count: Size = 0
  for slot in reverse 0..slots {
    text = register.text_at(stone, slot_start(slot)) catch Damaged { .. } { continue } else continue
    seal = parse_seal(text) else continue
    if not seal.is_opening or seal.summary.events != events { return (count, true) }
    count += 1
  }

  (count, register.number == 0)
}

// Returns the register, after reading every tablet that a later sitting could have carved on. Those
// are the nodes that are in use, and any that the seal doesn't count.
pub fn open(edit stone: Stone) -> Register {
  var found = register.find(edit stone)
  found.tally.add_all_unsealed(edit stone)

  last_date = found.summary.last_date
  var due = List<Link>(), seen = Set<TabletNumber>(), sheet = Sheet()
  if found.summary.root is some(root) { due.push(Link { tablet: root }) }
  while due.pop() is some(link) {
    if not seen.add(link.tablet) { continue }  // Only forged stone leads to a node twice.
    outline = node.scan(edit stone, found, link, last_date, edit sheet, (edit open, entries) => {
      if not open.is_leaf { open.add(entries, day.of(last_date)) }
    }) catch Damaged(damage) {
      // A damaged leaf needn't stop the recording of other leaves' castles.
      if is_leaf_that_ends_as_sealed(edit stone, found, link) { continue }
      fail damage
    }

    found.tally.add_spoiled(link.tablet, outline.later_stamps)
    for row in sheet.current() {
      child = node.pointed_to(sheet.bytes(row.target))
      due.push(Link { tablet: child, parent_level: outline.level })
    }
  }

  found
}

fn is_leaf_that_ends_as_sealed(edit stone: Stone, found: Register, link: Link) -> Bool {
  if link.parent_level != leaf_level + 1 { return false }
  var leaf = tablet.read(edit stone, link.tablet)
  stamps = node.stamps_on(edit leaf, stone, heading_end)
  stamps.ends_whole and stamps.found.last() is some(stamp) and stamp <= found.summary.events
}
