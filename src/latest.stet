// Finds the latest seal, by reading the last tablet in the file, whose heading names the register.
// A new register is cut at the end of the file, so the last tablet never names an old one.
import ./blank
import ./seal { Seal, Summary, parse_seal, register_heading, seal_size, slot_start, slots_used }
import ./stone { Damaged, Stone, TabletNumber }
import ./tablet { Tablet, heading_end }

// It keeps the tablets that were read on the way, so that nothing has to read them again.
pub data Latest {
  seal: Seal,
  register: Tablet,
  slot: Size,              // where the seal is in its register
  slots_end: Size,         // where the next seal goes, after any that was left unfinished
  led_from: TabletNumber,  // the tablet whose heading named the register
  node: Tablet?,           // that tablet, unless it's the register itself
}

// Returns none if the stone is blank.
pub fn find(edit stone: Stone, tablet_count: TabletNumber) -> Latest? {
  var has_other_marks = false

  // This stops at the last tablet, unless the mason fainted before finishing its first inscription.
  for number in reverse 0..tablet_count {
    var register = tablet.read(edit stone, number)
    heading = register.heading else {
      if was_sealed(edit register, stone, tablet_count) { fail Damaged { tablet: number } }
      has_other_marks = has_other_marks or not blank.is_first_attempt(register, stone)
      continue
    }

    var node: Tablet? = none
    if heading.register != number {
      node = replace(edit register, tablet.read(edit stone, heading.register))
    }

    marks_end = register.blank_from(stone, heading_end)
    (seal, slot) = last_seal_in(edit register, stone, marks_end) else {
      // No node is carved until its register has a seal.
      if node is not none { fail Damaged { tablet: register.number } }
      has_other_marks = has_other_marks or not blank.is_first_attempt(register, stone)
      continue
    }

    check_counts(seal.summary, register.number, stone)
    slots_end = heading_end + (marks_end - heading_end).round_up(seal_size)
    return Latest { seal, register, slot, slots_end, led_from: number, node }
  }

  // With no seal anywhere, there can only have been attempts at the first one.
  if has_other_marks { fail Damaged { tablet: 0 } }
  none
}

// Whether the tablet has a seal that counts the tablet itself. Its heading was finished before any
// such seal was begun, so if it seems unfinished now, it has lost marks.
fn was_sealed(edit found: Tablet, stone: Stone, tablet_count: Size) -> Bool {
  for start in heading_end..found.blank_from(stone, heading_end) by seal_size {
    // On an unfinished node, this may be the middle of a name. That can't mimic a seal, since the
    // digits of a count below a million aren't UTF-8.
    text = found.text_at(stone, start) catch Damaged { .. } { continue } else continue
    if parse_seal(text) is some(seal) and found.number < seal.summary.tablets <= tablet_count {
      return true
    }
  }

  false
}

// Returns the last finished seal, and its slot. It looks backward, since there may be gaps before
// that seal, where the mason fainted or a power cut took an earlier one whose sync had failed.
fn last_seal_in(edit register: Tablet, stone: Stone, marks_end: Size) -> (Seal, Size)? {
  damaged = Damaged { tablet: register.number }
  if register.heading != register_heading(register.number) { fail damaged }

  for slot in reverse 0..slots_used(stone.layout, marks_end) {
    text = register.text_at(stone, slot_start(slot)) else continue
    return (parse_seal(text) else fail damaged, slot)
  }

  none
}

// Fails unless the file can hold all that the seal counts.
fn check_counts(sealed: Summary, register: TabletNumber, stone: Stone) {
  // If the file has been cut short, what's missing would read as blank stone.
  tablet_size = stone.layout.tablet_size
  whole_count = TabletNumber(stone.size() / tablet_size)
  if sealed.tablets > whole_count { fail Damaged { tablet: whole_count } }

  // Each event takes some stone, and a forged count could outgrow its digits.
  if sealed.events > sealed.tablets * tablet_size { fail Damaged { tablet: register } }
}
