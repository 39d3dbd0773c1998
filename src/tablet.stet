// A tablet is a run of inscriptions, followed by blank space. The first is its heading:
//
//     "STONE1" | level (1 digit) | the register that was in use when it was cut (5)
import ./inscription
import ./marks
import ./stone { Damaged, Stone, TabletNumber, tablet_size }

const magic = "STONE1"
const heading_size = magic.size + 1 + number_width

// The number of digits in a tablet's number.
pub const number_width = 5

// What's left of a tablet once it has its heading.
pub const capacity = tablet_size - heading_size - inscription.overhead

// A register is at level 0, a leaf of the tree at 1, a leaf's parent at 2, and so on.
pub type Level = Int where 0 <= it < 128

pub data Heading { level: Level, register: TabletNumber }

pub data Tablet {
  heading: Heading?,      // none if the tablet is blank, or its heading is unfinished
  texts: List<List<u8>>,  // the finished inscriptions after the heading, up to the first that isn't
  used: Size,             // where those end
  debris: Size,           // how far the marks go on after that, because the mason fainted
}

pub fn read(edit stone: Stone, number: TabletNumber) -> Tablet { parse(stone.read(number), number) }

fn parse(bytes: [u8], number: TabletNumber) -> Tablet {
  var texts = List<List<u8>>(), used = 0
  loop {
    match inscription.decode(bytes[used..], number * tablet_size + used) {
      :whole(text) => {
        texts.push(copy text)
        used += text.size + inscription.overhead
      }
      :unfinished => break
      :damaged => fail Damaged { tablet: number }
    }
  }

  debris = if bytes[used..].find_last_where(byte => byte != marks.blank) is some(at) {
    at + 1
  } else {
    0
  }

  if texts.is_empty() { return Tablet { heading: none, texts, used, debris } }
  heading = parse_heading(texts.remove(0)) else fail Damaged { tablet: number }
  Tablet { heading, texts, used, debris }
}

fn parse_heading(text: [u8]) -> Heading? {
  if text.size != heading_size or not text.starts_with(magic) { return none }
  Heading {
    level: try Level.of(try marks.read_number(text, magic.size, 1)),
    register: try read_tablet_number(text, magic.size + 1),
  }
}

pub fn read_tablet_number(text: [u8], at: Size) -> TabletNumber? {
  TabletNumber.of(try marks.read_number(text, at, number_width))
}

// The place where a tablet's next inscription goes. `used` is 0 until it has a heading.
pub data Space { tablet: TabletNumber, used: Size = 0 }

// How many bytes of inscriptions still fit, apart from the heading.
pub fn Space.room(self) -> Int { min(tablet_size - @used, capacity) }

// Adds an inscription to the tablet. If it's fresh, the heading is carved first.
pub fn Space.inscribe(edit self, edit stone: Stone, heading: Heading, text: [u8]) {
  require text.size + inscription.overhead <= @room()

  start = @tablet * tablet_size + @used
  var bytes = List<u8>()
  if @used == 0 {
    heading_text =
      concat([magic, marks.number(heading.level, 1), marks.number(heading.register, number_width)])

    bytes = inscription.encode(heading_text, start)
  }

  bytes.extend(inscription.encode(text, start + bytes.size))
  stone.carve(start, bytes)
  @used += bytes.size
}
