// A tablet is a run of inscriptions, followed by blank space. The first is its heading:
//
//     "STONE1" or "STONE2" | level (1 digit) | the register that was in use when it was cut (5)
import io
import ./inscription
import ./marks
import ./stone { Damaged, Layout, Stone, TabletNumber }

const magic_size = "STONE1".size
const heading_size = magic_size + 1 + number_width

// The number of digits in a tablet's number.
pub const number_width = 5

pub const heading_end = heading_size + inscription.overhead

// How much of a tablet is left after the heading.
pub fn capacity(layout: Layout) -> Int { layout.tablet_size - heading_end }

// No inscription is longer, so a large tablet can be read a little at a time. Touching fresh memory
// for all of it would take a good part of a lookup's time.
pub const longest_inscription = 4096
const window_size = 4 * longest_inscription

// A register is at level 0, a leaf of the tree at 1, a leaf's parent at 2, and so on.
pub type Level = Int where 0 <= it < 128

pub data Heading { level: Level, register: TabletNumber }

pub type Tablet {
  pub readonly number: TabletNumber,
  pub readonly heading: Heading?,  // none if the tablet is blank, or its heading is unfinished
  pub readonly size: Size,
  window: List<u8>,  // the part that was read last, from `window_at` to `window_end`
  window_at: Size = 0,
  window_end: Size = 0,
}
  claim longest_inscription <= @size <= Layout.large.tablet_size
    and @window.size == min(@size, window_size)
  claim @window_at <= @size and @window_end <= min(@window_at + @window.size, @size)

pub fn read(edit stone: Stone, number: TabletNumber) -> Tablet {
  size = stone.layout.tablet_size
  window = List.filled(min(size, window_size), marks.blank)
  var found = Tablet { number, heading: none, size, window }
  found.turn_to(edit stone, number)
  found
}

// Reads another tablet in this one's place.
pub fn Tablet.turn_to(edit self, edit stone: Stone, number: TabletNumber) {
  (@number, @heading, @window_end) = (number, none, 0)
  stone.count_tablet_read()
  if @text_at(stone, 0) is some(text) {
    @heading = parse_heading(text, stone.layout) else fail Damaged { tablet: number }
  }
}

// It keeps whatever it has already from that offset on.
fn Tablet.move_window(edit self, stone: Stone, offset: Size) {
  kept = if @window_at <= offset < @window_end { @window_end - offset } else { 0 }
  if kept > 0 { @window.copy_items(offset - @window_at, 0, kept) }
  (@window_at, @window_end) = (offset, min(offset + @window.size, @size))
  stone.read(@number * @size + offset + kept, edit @window[kept..@window_end - offset])
}

// As much of the tablet from this offset on as an inscription could take.
fn Tablet.bytes_at(edit self, stone: Stone, offset: Size) -> edit [u8] fails io.Error {
  end = min(offset + longest_inscription, @size)
  if offset < @window_at or end > @window_end { @move_window(stone, offset) }
  @window[offset - @window_at..end - @window_at]
}

// The text of the inscription that starts here, or none if it isn't finished.
pub fn Tablet.text_at(edit self, stone: Stone, offset: Size) -> edit [u8]?
    fails io.Error | Damaged {
  (number, position) = (@number, @number * @size + offset)
  size = match inscription.decode(@bytes_at(stone, offset), position) {
    :whole(text) => text.size
    :unfinished => return none
    :damaged => fail Damaged { tablet: number }
  }

  start = offset - @window_at + inscription.head_size
  @window[start..start + size]
}

pub fn Tablet.is_blank_from(edit self, stone: Stone, offset: Size) -> Bool {
  @blank_from(stone, offset) == offset
}

// Where the blank stone at the tablet's end begins, or `offset` if that's later.
pub fn Tablet.blank_from(edit self, stone: Stone, offset: Size) -> Size {
  claim @size == old @size and if succeeds { result <= max(offset, @size) }

  var end = offset
  for at in offset..@size by longest_inscription {
    part = @bytes_at(stone, at)
    if not marks.is_blank(part) { end = at + marks.end_of_marks(part) }
  }

  end
}

fn Heading.encode(self, layout: Layout) -> List<u8> {
  concat([layout.magic, marks.number(@level, 1), marks.number(@register, number_width)])
}

// A heading reads back as it was carved, and only in its own layout.
pub proof fn heading_reads_back(heading: Heading, layout: Layout, other: Layout) {
  claim parse_heading(heading.encode(layout), layout) == heading
  claim other == layout or parse_heading(heading.encode(layout), other) is none
}

fn parse_heading(text: [u8], layout: Layout) -> Heading? {
  if text.size != heading_size or not text.starts_with(layout.magic) { return none }
  Heading {
    level: try Level.of(try marks.read_number(text, magic_size, 1)),
    register: try read_tablet_number(text, magic_size + 1),
  }
}

// The layout that the stone was begun in, or none if it has no heading yet. It usually looks at
// just one heading, near the end.
pub fn layout_of(stone: Stone) -> Layout? {
  // A tablet of either size starts at each of these places. Elsewhere, a name could mimic a
  // heading.
  size = stone.size()
  for number in reverse 0..size.ceil_div(Layout.large.tablet_size) {
    if layout_at(stone, number * Layout.large.tablet_size) is some(found) { return found }
  }

  is_small = size % Layout.large.tablet_size != 0 or has_small_tablet(stone, size)
  if is_small { :small } else { none }
}

fn has_small_tablet(stone: Stone, size: Size) -> Bool {
  for position in 0..size by Layout.small.tablet_size {
    if layout_at(stone, position) == :small { return true }
  }

  false
}

fn layout_at(stone: Stone, position: Size) -> Layout? {
  var bytes = [marks.blank; heading_end]
  stone.read(position, edit bytes)
  :whole(text) = inscription.decode(bytes, position) else return none
  Layout.all.first_where(layout => parse_heading(text, layout) is not none)
}

pub fn read_tablet_number(text: [u8], at: Size) -> TabletNumber? {
  TabletNumber.of(try marks.read_number(text, at, number_width))
}

// The place where a tablet's next inscription goes. `used` is 0 until it has a heading.
pub data Space { layout: Layout, tablet: TabletNumber, used: Size = 0 }

// How many bytes of inscriptions still fit, apart from the heading.
pub fn Space.room(self) -> Int { @layout.tablet_size - max(@used, heading_end) }

// Adds an inscription to the tablet.
pub fn Space.inscribe(edit self, edit stone: Stone, heading: Heading, text: [u8]) {
  var marks_due = List<u8>()
  @compose(edit marks_due, heading, text)
  @carve(edit stone, marks_due)
}

// Appends an inscription to those that are about to be carved together. If the tablet is fresh, the
// heading goes first.
pub fn Space.compose(self, edit due: List<u8>, heading: Heading, text: [u8]) {
  require text.size + inscription.overhead <= longest_inscription

  if @used + due.size == 0 {
    due.extend(inscription.encode(heading.encode(@layout), @position()))
  }

  due.extend(inscription.encode(text, @position() + due.size))
}

pub fn Space.carve(edit self, edit stone: Stone, take due: List<u8>) {
  require @used + due.size <= @layout.tablet_size

  // If the first sync of one of the disk's blocks fails, all that's ever written there can be lost.
  // So a fresh tablet is written whole, blanks and all. If that sync fails, it's never used again.
  size = due.size
  if @used == 0 { due.grow_to(@layout.tablet_size, marks.blank) }
  stone.carve(@position(), due)
  @used += size
}

fn Space.position(self) -> Size { @tablet * @layout.tablet_size + @used }
