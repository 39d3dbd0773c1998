// Registers are the tablets that say which carving counts, and where the root of the tree is.
//
// The mason works in sittings, each of which records one or more events. A sitting starts with an
// opening seal in the register and ends with a closing one, and counts only once that's finished.
// Every seal repeats the whole summary, so the latest is the only one that's needed.
//
// To find it, read the last tablet in the file, whose heading names the register. A new register is
// cut at the end of the file, so the last tablet never names an old one.
import io
import time { Date }
import ./blank
import ./leavings { Tally }
import ./seal {
  Seal, Summary, parse_seal, register_heading, seal_size, slot_start, slots_used, unfinished_count,
}
import ./stone { Damaged, Stone, TabletNumber }
import ./tablet { Heading, Space, Tablet, heading_end }

pub type Register {
  pub readonly summary: Summary,
  // A sitting was opened and never closed, so the tree's tablets may have its leavings on them.
  pub readonly is_interrupted: Bool,
  pub leavings: Tally = Tally {},
  space: Space,  // where the next sitting's seals go
  next_tablet: TabletNumber,
}

pub fn find(edit stone: Stone) -> Register {
  stone.layout = tablet.layout_of(stone) else stone.layout
  layout = stone.layout
  count = TabletNumber(stone.tablet_count())
  var has_other_marks = false

  // This stops at the last tablet, unless the mason fainted before finishing its first inscription.
  for number in reverse 0..count {
    var register = tablet.read(edit stone, number)
    heading = register.heading else {
      if was_sealed(edit register, stone, count) { fail Damaged { tablet: number } }
      has_other_marks = has_other_marks or not blank.is_first_attempt(register, stone)
      continue
    }

    named = heading.register
    var last_node: Tablet? = none
    if named != number {
      last_node = replace(edit register, tablet.read(edit stone, named))
    }

    marks_end = register.blank_from(stone, heading_end)
    (seal, slot) = latest_seal(edit register, stone, marks_end) else {
      // No node is carved until its register has a seal.
      if named != number { fail Damaged { tablet: named } }
      has_other_marks = has_other_marks or not blank.is_first_attempt(register, stone)
      continue
    }

    // If the file has been cut short, what's missing would read as blank stone.
    whole_count = TabletNumber(stone.size() / layout.tablet_size)
    if seal.summary.tablets > whole_count { fail Damaged { tablet: whole_count } }

    // Each event takes some stone, and a forged count could outgrow its digits.
    if seal.summary.events > seal.summary.tablets * layout.tablet_size {
      fail Damaged { tablet: named }
    }

    // The next seal goes after any that was left unfinished.
    used = heading_end + (marks_end - heading_end).round_up(seal_size)
    var found = Register {
      summary: seal.summary,
      is_interrupted: seal.is_opening,
      leavings: start_tally(edit register, stone, seal, slot),
      space: Space { layout, tablet: named, used },
      next_tablet: count,
    }

    if number >= seal.summary.tablets and edit last_node is some(last) {
      if not seal.is_opening { fail Damaged { tablet: named } }  // Its sitting's seals are lost.

      // A lookup can only spare one more tablet. If several sittings cut some, the first and the
      // last have different stamps.
      found.leavings.add_unsealed(edit last, stone)
      first = max(seal.summary.tablets, named + 1)
      if first < number and number == count - 1 {
        last.turn_to(edit stone, first)
        found.leavings.add_unsealed(edit last, stone)
      }
    }

    // A tablet that no closed sitting vouches for may have been ruined by a failed sync. If there's
    // one, it mustn't be the register, or stay at the end of the file.
    is_settled = number == count - 1 and seal.summary.tablets == count
    if not is_settled or not found.has_room() { found.move_to_fresh_stone() }
    return found
  }

  // With no seal anywhere, there can only have been attempts at the first one.
  if has_other_marks { fail Damaged { tablet: 0 } }
  Register {
    summary: Summary {},
    is_interrupted: false,
    space: Space { layout, tablet: count },
    next_tablet: count + 1,
  }
}

// Whether the tablet has a seal that counts the tablet itself. Its heading was finished before any
// such seal was begun, so if it seems unfinished now, it has lost marks.
fn was_sealed(edit found: Tablet, stone: Stone, tablet_count: Size) -> Bool {
  for start in heading_end..found.blank_from(stone, heading_end) by seal_size {
    // On an unfinished node, this may be the middle of a name. That can't mimic a seal, since the
    // digits of a count below a million aren't UTF-8.
    text = found.text_at(stone, start) catch Damaged { .. } { continue } else continue
    if parse_seal(text) is some(seal) and found.number < seal.summary.tablets <= tablet_count {
      return true
    }
  }

  false
}

// Returns the last finished seal, and its slot. It looks backward, since there may be gaps before
// that seal, where the mason fainted or a power cut took an earlier one whose sync had failed.
fn latest_seal(edit register: Tablet, stone: Stone, marks_end: Size) -> (Seal, Size)? {
  damaged = Damaged { tablet: register.number }
  if register.heading != register_heading(register.number) { fail damaged }

  for slot in reverse 0..slots_used(stone.layout, marks_end) {
    text = register.text_at(stone, slot_start(slot)) else continue
    return (parse_seal(text) else fail damaged, slot)
  }

  none
}

fn start_tally(edit register: Tablet, stone: Stone, latest: Seal, slot: Size) -> Tally {
  var tally = Tally { register: register.number, events: latest.summary.events }
  if not latest.is_opening { return tally }

  (sittings, are_all) = openings(edit register, stone, slot + 1, tally.events)
  tally.sittings = if are_all { sittings } else { none }

  tally.last_stamp = unfinished_count(register, stone, slot + 1)
  tally
}

// How many sittings were opened in these first slots since the count of events reached `events`,
// and whether that shows that none was opened in an earlier register.
fn openings(edit register: Tablet, stone: Stone, slots: Size, events: Size) -> (Size, Bool) {
  var count: Size = 0
  for slot in reverse 0..slots {
    text = register.text_at(stone, slot_start(slot)) catch Damaged { .. } { continue } else continue
    seal = parse_seal(text) else continue
    if not seal.is_opening or seal.summary.events != events { return (count, true) }
    count += 1
  }

  (count, register.number == 0)
}

// Adds every tablet that the latest seal doesn't count to the tally, and finds how many sittings
// were opened if `find` couldn't.
pub fn Register.tally_unsealed(edit self, edit stone: Stone) {
  var registers = Set<TabletNumber>()
  for number in @summary.tablets..TabletNumber(stone.tablet_count()) {
    var unsealed = tablet.read(edit stone, number)
    @leavings.add_unsealed(edit unsealed, stone)
    if unsealed.heading is some(heading) { registers.add(heading.register) }
  }

  if @leavings.sittings is not none { return }

  // The last tablet that's counted names the register in which a sitting was last closed.
  if @summary.tablets > 0
      and tablet.read(edit stone, @summary.tablets - 1).heading is some(heading) {
    registers.add(heading.register)
  }

  var sittings: Size = 0
  for number in registers {
    var register = tablet.read(edit stone, number)
    slots = slots_used(stone.layout, register.blank_from(stone, heading_end))
    sittings += openings(edit register, stone, slots, @summary.events).0
  }

  @leavings.allow(sittings)
}

// Mending retires every spoiled node, so afterward only a search for an earlier date can reach one.
// If there's a ledger, that search still has to find the node in it.
pub fn Register.may_meet_spoiled_nodes(self, date: Date) -> Bool {
  @is_interrupted or match @summary.version {
    :before_ledger(mended_on) => date < mended_on
    :with_ledger(root) | :with_every_event(root) => root is not none and date < @summary.last_date
  }
}

fn Register.has_room(self) -> Bool { @space.room() >= 2 * seal_size }

fn Register.move_to_fresh_stone(edit self) { @space = @cut_tablet() }

// Sets aside a fresh tablet. Nothing is carved on it yet.
pub fn Register.cut_tablet(edit self) -> Space {
  @next_tablet += 1
  Space { layout: @space.layout, tablet: @next_tablet - 1 }
}

// The heading for a tablet that's cut during the next sitting.
pub fn Register.heading(self, level: tablet.Level) -> Heading {
  Heading { level, register: @space.tablet }
}

fn Register.carve_seal(edit self, edit stone: Stone, seal: Seal) {
  @space.inscribe(edit stone, register_heading(@space.tablet), seal.encode())
}

// Until this returns, nothing else may be carved, or a faint could go unnoticed.
pub fn Register.open_sitting(edit self, edit stone: Stone) {
  // The seal warns of leavings, and makes nothing new count.
  claim before Register.carve_seal(_, _, seal) { seal.is_opening and seal.summary == old @summary }
  claim if succeeds { Register.carve_seal returned _ }
  claim if succeeds {
    after Register.carve_seal(_, _, _) returned _ { io.File.sync returned _ }
  }

  @carve_seal(edit stone, Seal { summary: @summary, is_opening: true })
  stone.settle()
  @is_interrupted = true
}

// Makes everything that was carved in this sitting count, all at once.
pub fn Register.close_sitting(edit self, edit stone: Stone, draft: Summary) {
  // The seal has the sitting's events and dates, and the root that leads to them.
  claim before Register.carve_seal(_, _, seal) {
    not seal.is_opening and seal.summary == Summary { ..draft, tablets: old @next_tablet }
  }

  claim before Register.carve_seal(_, _, _) { io.File.sync returned _ }
  claim if succeeds { Register.carve_seal returned _ }
  claim if succeeds {
    after Register.carve_seal(_, _, _) returned _ { io.File.sync returned _ }
  }

  summary = Summary { ..draft, tablets: @next_tablet }
  stone.settle()  // Without this, a power cut could keep the seal and lose what it vouches for.
  @carve_seal(edit stone, Seal { summary, is_opening: false })
  stone.settle()

  @summary = summary
  @is_interrupted = false
  if not @has_room() { @move_to_fresh_stone() }
}
