// Registers are the tablets that say which carving counts, and where the root of the tree is.
//
// The mason works in sittings, each of which records one or more events. A sitting starts with an
// opening seal in the register and ends with a closing one, and counts only once that's finished.
// Every seal repeats the whole summary, so the latest is the only one that's needed.
import io
import time { Date }
import ./latest { Latest }
import ./leavings { Tally }
import ./seal {
  Seal, Summary, parse_seal, register_heading, seal_size, slot_start, slots_used, unfinished_count,
}
import ./stone { Damaged, Layout, Stone, TabletNumber }
import ./tablet { Heading, Space, Tablet, heading_end }

pub type Register {
  pub readonly summary: Summary,
  // A sitting was opened and never closed, so the tree's tablets may have its leavings on them.
  pub readonly is_interrupted: Bool,
  pub leavings: Tally = Tally {},
  space: Space,  // where the next sitting's seals go
  next_tablet: TabletNumber,
}

// Finds the register as the last sitting left it, and sets the stone's layout.
pub fn find(edit stone: Stone) -> Register {
  stone.layout = tablet.layout_of(stone) else stone.layout
  count = TabletNumber(stone.tablet_count())
  var last = latest.find(edit stone, count) else return on_blank_stone(stone.layout, count)
  var found = Register {
    summary: last.seal.summary,
    is_interrupted: last.seal.is_opening,
    leavings: start_tally(edit stone, edit last, count),
    space: Space { layout: stone.layout, tablet: last.register.number, used: last.slots_end },
    next_tablet: count,
  }

  // A tablet that no closed sitting vouches for may have been ruined by a failed sync. If there's
  // one, it mustn't be the register, or stay at the end of the file.
  is_settled = last.led_from == count - 1 and found.summary.tablets == count
  if not is_settled or not found.has_room() { found.move_to_fresh_stone() }
  found
}

// The first register goes after any attempts at it.
fn on_blank_stone(layout: Layout, tablet_count: TabletNumber) -> Register {
  Register {
    summary: Summary {},
    is_interrupted: false,
    space: Space { layout, tablet: tablet_count },
    next_tablet: tablet_count + 1,
  }
}

fn start_tally(edit stone: Stone, edit last: Latest, tablet_count: TabletNumber) -> Tally {
  (sealed, register) = (last.seal.summary, last.register.number)
  var tally = Tally { register, events: sealed.events }
  if last.seal.is_opening {
    (sittings, are_all) = openings(edit last.register, stone, last.slot + 1, sealed.events)
    tally.sittings = if are_all { sittings } else { none }
    tally.last_stamp = unfinished_count(last.register, stone, last.slot + 1)
  }

  if last.led_from >= sealed.tablets and edit last.node is some(unsealed) {
    // Its sitting's seals are lost.
    if not last.seal.is_opening { fail Damaged { tablet: register } }

    // A lookup can only spare one more tablet. If several sittings cut some, the first and the
    // last have different stamps.
    tally.add_unsealed(edit unsealed, stone)
    first = max(sealed.tablets, register + 1)
    if first < last.led_from and last.led_from == tablet_count - 1 {
      unsealed.turn_to(edit stone, first)
      tally.add_unsealed(edit unsealed, stone)
    }
  }

  tally
}

// How many sittings were opened in these first slots since the count of events reached `events`,
// and whether that shows that none was opened in an earlier register.
fn openings(edit register: Tablet, stone: Stone, slots: Size, events: Size) -> (Size, Bool) {
  var count: Size = 0
  for slot in reverse 0..slots {
    text = register.text_at(stone, slot_start(slot)) catch Damaged { .. } { continue } else continue
    seal = parse_seal(text) else continue
    if not seal.is_opening or seal.summary.events != events { return (count, true) }
    count += 1
  }

  (count, register.number == 0)
}

// Adds every tablet that the latest seal doesn't count to the tally, and finds how many sittings
// were opened if `find` couldn't.
pub fn Register.tally_unsealed(edit self, edit stone: Stone) {
  var registers = Set<TabletNumber>()
  for number in @summary.tablets..TabletNumber(stone.tablet_count()) {
    var unsealed = tablet.read(edit stone, number)
    @leavings.add_unsealed(edit unsealed, stone)
    if unsealed.heading is some(heading) { registers.add(heading.register) }
  }

  if @leavings.sittings is not none { return }

  // The last tablet that's counted names the register in which a sitting was last closed.
  if @summary.tablets > 0
      and tablet.read(edit stone, @summary.tablets - 1).heading is some(heading) {
    registers.add(heading.register)
  }

  var sittings: Size = 0
  for number in registers {
    var register = tablet.read(edit stone, number)
    slots = slots_used(stone.layout, register.blank_from(stone, heading_end))
    sittings += openings(edit register, stone, slots, @summary.events).0
  }

  @leavings.allow(sittings)
}

// Mending retires every spoiled node, so afterward only a search for an earlier date can reach one.
// If there's a ledger, that search still has to find the node in it.
pub fn Register.may_meet_spoiled_nodes(self, date: Date) -> Bool {
  @is_interrupted or match @summary.version {
    :before_ledger(mended_on) => date < mended_on
    :with_ledger(root) | :with_every_event(root) => root is not none and date < @summary.last_date
  }
}

fn Register.has_room(self) -> Bool { @space.room() >= 2 * seal_size }

fn Register.move_to_fresh_stone(edit self) { @space = @cut_tablet() }

// Sets aside a fresh tablet. Nothing is carved on it yet.
pub fn Register.cut_tablet(edit self) -> Space {
  @next_tablet += 1
  Space { layout: @space.layout, tablet: @next_tablet - 1 }
}

// The heading for a tablet that's cut during the next sitting.
pub fn Register.heading(self, level: tablet.Level) -> Heading {
  Heading { level, register: @space.tablet }
}

fn Register.carve_seal(edit self, edit stone: Stone, seal: Seal) {
  @space.inscribe(edit stone, register_heading(@space.tablet), seal.encode())
}

// Until this returns, nothing else may be carved, or a faint could go unnoticed.
pub fn Register.open_sitting(edit self, edit stone: Stone) {
  // The seal warns of leavings, and makes nothing new count.
  claim before Register.carve_seal(_, _, seal) { seal.is_opening and seal.summary == old @summary }
  claim if succeeds { Register.carve_seal returned _ }
  claim if succeeds {
    after Register.carve_seal(_, _, _) returned _ { io.File.sync returned _ }
  }

  @carve_seal(edit stone, Seal { summary: @summary, is_opening: true })
  stone.settle()
  @is_interrupted = true
}

// Makes everything that was carved in this sitting count, all at once.
pub fn Register.close_sitting(edit self, edit stone: Stone, draft: Summary) {
  // The seal has the sitting's events and dates, and the root that leads to them.
  claim before Register.carve_seal(_, _, seal) {
    not seal.is_opening and seal.summary == Summary { ..draft, tablets: old @next_tablet }
  }

  claim before Register.carve_seal(_, _, _) { io.File.sync returned _ }
  claim if succeeds { Register.carve_seal returned _ }
  claim if succeeds {
    after Register.carve_seal(_, _, _) returned _ { io.File.sync returned _ }
  }

  summary = Summary { ..draft, tablets: @next_tablet }
  stone.settle()  // Without this, a power cut could keep the seal and lose what it vouches for.
  @carve_seal(edit stone, Seal { summary, is_opening: false })
  stone.settle()

  @summary = summary
  @is_interrupted = false
  if not @has_room() { @move_to_fresh_stone() }
}
