// A seal is an inscription in a register, which opens or closes a sitting (see register.stet):
//
//     bracket | tablets (5 digits) | root (5) | events (6) | last date (4) | mending (4)
//
// The bracket says whether it's an opening seal, and which version began the stone. That and the
// last field are in version.stet. Seals are all one size, and follow the register's heading in
// slots.
import time { Date }
import ./inscription
import ./marks
import ./stone { Layout, Stone, TabletNumber }
import ./tablet { Heading, Tablet, heading_end, number_width }
import ./version { Version }

pub const count_width = 6

pub data Summary {
  events: Size = 0,
  tablets: TabletNumber = 0,
  root: TabletNumber? = none,
  last_date: Date = marks.first_date,  // the date of the last event
  version: Version = version.newest,
}

pub data Seal { summary: Summary, is_opening: Bool }

const seal_text_size = 1 + count_width + 2 * number_width + marks.date_width + version.mending_width
pub const seal_size = seal_text_size + inscription.overhead
const count_at = 1 + 2 * number_width
const mending_at = seal_text_size - version.mending_width

pub fn Seal.encode(self) -> List<u8> {
  // It reads back as it was carved.
  claim result.size == seal_text_size
  claim @summary.root == 0 or parse_seal(result) == self

  (opening, closing) = version.brackets(@summary.version)
  text = concat([
    [if @is_opening { opening } else { closing }],
    marks.number(@summary.tablets, number_width),
    marks.number(@summary.root else 0, number_width),  // Tablet 0 is always a register.
    marks.number(@summary.events, count_width),
    marks.date(@summary.last_date),
    @summary.version.encode_mending(),
  ])

  // Each field is in its place, and is read from there.
  prove marks.is_number(text[1..6], @summary.tablets)
  prove marks.is_number(text[6..11], @summary.root else 0)
  prove marks.is_number(text[11..17], @summary.events)
  prove marks.read_date(text, 17) == @summary.last_date
  prove version.of_bracket(text[0])?.parse_mending(text, mending_at) == @summary.version
  prove tablet.read_tablet_number(text, 1) == @summary.tablets
  prove tablet.read_tablet_number(text, 6) == (@summary.root else 0)
  prove marks.read_number(text, 11, count_width) == @summary.events
  text
}

pub fn parse_seal(text: [u8]) -> Seal? {
  if text.size != seal_text_size { return none }
  begun_in = try version.of_bracket(text[0])
  root = try tablet.read_tablet_number(text, 1 + number_width)
  Seal {
    is_opening: text[0] == version.brackets(begun_in).0,
    summary: Summary {
      tablets: try tablet.read_tablet_number(text, 1),
      root: if root == 0 { none } else { root },
      events: try marks.read_number(text, count_at, count_width),
      last_date: try marks.read_date(text, count_at + count_width),
      version: try begun_in.parse_mending(text, mending_at),
    },
  }
}

pub fn register_heading(number: TabletNumber) -> Heading { Heading { level: 0, register: number } }

pub fn slot_start(slot: Size) -> Size { heading_end + slot * seal_size }

// How many slots have been begun in a register whose marks end here.
pub fn slots_used(layout: Layout, marks_end: Size) -> Size {
  min((marks_end - heading_end).ceil_div(seal_size), tablet.capacity(layout) / seal_size)
}

// The digits of the count of events in an unfinished closing seal, with a blank for each that's
// missing. It's empty unless such a seal was begun in this slot.
pub fn unfinished_count(register: Tablet, stone: Stone, slot: Size) -> List<u8> {
  if slot_start(slot + 1) > register.size { return [] }
  var text = [marks.blank; seal_text_size]
  stone.read(register.number * register.size + slot_start(slot) + inscription.head_size, edit text)
  begun_in = version.of_bracket(text[0]) else return []
  if text[0] != version.brackets(begun_in).1 { return [] }
  copy text[count_at..count_at + count_width]
}
