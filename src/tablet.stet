// A tablet is a run of inscriptions, followed by blank space. The first is its heading:
//
//     "STONE1" | level (1 digit) | the register that was in use when it was cut (5)
import ./inscription
import ./marks
import ./stone { Damaged, Stone, TabletNumber, tablet_size }

const magic = "STONE1"
const heading_size = magic.size + 1 + number_width

// The number of digits in a tablet's number.
pub const number_width = 5

// Where the heading ends, and how much of the tablet is left after it.
pub const heading_end = heading_size + inscription.overhead
pub const capacity = tablet_size - heading_end

// A register is at level 0, a leaf of the tree at 1, a leaf's parent at 2, and so on.
pub type Level = Int where 0 <= it < 128

pub data Heading { level: Level, register: TabletNumber }

pub type Tablet {
  pub readonly number: TabletNumber,
  pub readonly heading: Heading?,  // none if the tablet is blank, or its heading is unfinished
  bytes: List<u8>,
}

pub fn read(edit stone: Stone, number: TabletNumber) -> Tablet {
  var found = Tablet { number, heading: none, bytes: stone.read(number) }
  if found.text_at(0) is some(text) {
    found.heading = parse_heading(text) else fail Damaged { tablet: number }
  }

  found
}

// The text of the inscription that starts here, or none if it isn't finished.
pub fn Tablet.text_at(self, offset: Size) -> [u8]? {
  match inscription.decode(@bytes[offset..], @number * tablet_size + offset) {
    :whole(text) => text
    :unfinished => none
    :damaged => fail Damaged { tablet: @number }
  }
}

pub fn Tablet.is_blank_from(self, offset: Size) -> Bool { marks.is_blank(@bytes[offset..]) }

fn parse_heading(text: [u8]) -> Heading? {
  if text.size != heading_size or not text.starts_with(magic) { return none }
  Heading {
    level: try Level.of(try marks.read_number(text, magic.size, 1)),
    register: try read_tablet_number(text, magic.size + 1),
  }
}

pub fn read_tablet_number(text: [u8], at: Size) -> TabletNumber? {
  TabletNumber.of(try marks.read_number(text, at, number_width))
}

// The place where a tablet's next inscription goes. `used` is 0 until it has a heading.
pub data Space { tablet: TabletNumber, used: Size = 0 }

// How many bytes of inscriptions still fit, apart from the heading.
pub fn Space.room(self) -> Int { min(tablet_size - @used, capacity) }

// Adds an inscription to the tablet. If it's fresh, the heading is carved first.
pub fn Space.inscribe(edit self, edit stone: Stone, heading: Heading, text: [u8]) {
  require text.size + inscription.overhead <= @room()

  start = @tablet * tablet_size + @used
  var bytes = List<u8>()
  if @used == 0 {
    heading_text =
      concat([magic, marks.number(heading.level, 1), marks.number(heading.register, number_width)])

    bytes = inscription.encode(heading_text, start)
  }

  bytes.extend(inscription.encode(text, start + bytes.size))
  stone.carve(start, bytes)
  @used += bytes.size
}
