// The simulated stone: a file that's divided into tablets, in which each byte can be carved once.
// Everything past the end of the file is blank.
import io
import ./marks
import ./turns

// A chronicle keeps the layout that it was begun in. Fresh stone gets large tablets, because a
// batch costs a write for each tablet that it adds to, and those take most of a load's time.
pub table Layout | magic: Str | tablet_size: Size | has_references: Bool {
  small          | "STONE1"   | 4096              | false
  large          | "STONE2"   | 65_536            | true
}

// A tablet's place in the file, counting from 0.
pub type TabletNumber = Int where 0 <= it < 1 << 35

// A tablet holds something that neither a finished inscription nor a faint could have left.
pub data Damaged { tablet: TabletNumber }

// The simulated mason ran out of strength partway through an inscription.
pub data Fainted {}

// The stone refused an inscription that would have covered a mark.
pub data NotBlank { position: Size }

pub type Stone {
  file: io.File,
  pub layout: Layout = :large,  // `register.find` corrects this, unless the stone is fresh
  stamina: Size? = none,        // how many more bytes the mason can carve, if a faint is planned
  known_size: Size = 0,         // the file is at least this long
  pub readonly tablets_read: Size = 0,
}

// No writer carves while it's open.
pub fn open_to_read(path: Path) -> Stone {
  file = io.open(path)
  turns.wait_to_read(file)
  Stone { known_size: file.size(), file }
}

// No other command reads or carves while it's open.
pub fn open_to_carve(path: Path, faint_after: Size? = none, if_fresh: Layout = :large) -> Stone {
  file = io.open_to_write(path)
  turns.wait_to_carve(file)
  Stone { known_size: file.size(), file, layout: if_fresh, stamina: faint_after }
}

// It fails if a program that ignores the lock has cut the file short, and so does `read`.
pub fn Stone.size(self) -> Size {
  size = @file.size()
  if size < @known_size { fail @file.error(:changed) }
  size
}

pub fn Stone.tablet_count(self) -> Size { @size().ceil_div(@layout.tablet_size) }

pub fn Stone.read(self, position: Size, edit bytes: [u8]) {
  count = @file.read_at(position, edit bytes)
  if count < bytes.size and position + count < @known_size { fail @file.error(:changed) }
  bytes[count..].fill(marks.blank)
}

pub fn Stone.count_tablet_read(edit self) { @tablets_read += 1 }

// Whether a file with these contents has no mark from `start` up to `end`.
spec fn has_no_marks(contents: [u8], start: Int, end: Int) -> Bool {
  every at in 0..contents.size {
    if start <= at < end { contents[at] == marks.blank }
  }
}

fn is_uncarved(file: io.File, position: Size, size: Size) -> Bool {
  claim never uses files except [files.read]
  claim every contents: List<u8> {
    if succeeds and io.holds(file.name, contents) {
      result == has_no_marks(contents, position, position + size)
    }
  }

  var bytes = [marks.blank; 8192]
  for done in 0..size by bytes.size {
    // The pieces so far were blank, and left no gap.
    invariant every contents: List<u8> {
      if io.holds(file.name, contents) {
        has_no_marks(contents, position, position + min(done, size))
      }
    }

    count = file.read_at(position + done, edit bytes[..min(size - done, bytes.size)])

    prove every contents: List<u8> {
      if io.holds(file.name, contents) {
        every at in position + done..position + done + count {
          at < contents.size and contents[at] == bytes[at - position - done]
        }
      }
    }

    if not marks.is_blank(bytes[..count]) { return false }
    if count < bytes.size { break }  // That was the end of the range, or of the file.
  }

  true
}

// This is the only code that writes to the file. What it carves isn't durable until `settle`.
// The bytes may end in blanks, which take none of the mason's strength.
pub fn Stone.carve(edit self, position: Size, bytes: [u8]) {
  claim never uses files except [files.read, io.File.write_at, io.File.resize]

  // It writes at most once, and only where the file had no marks.
  claim io.File.write_at.calls.size <= 1
  claim before io.File.write_at(file, at, data) {
    every contents: List<u8> {
      if io.holds(file.name, contents) { has_no_marks(contents, at, at + data.size) }
    }
  }

  claim before io.File.write_at(_, at, data) {
    last is_uncarved(_, looked_at, size) returned true and looked_at == at and data.size <= size
  }

  // If it succeeds, all of the bytes were written in their place.
  claim if succeeds {
    any io.File.write_at(_, at, data) returned _ { at == position and data == bytes }
  }

  claim before io.File.resize(_, size) { last io.File.size returned had and size > had }

  if not is_uncarved(@file, position, bytes.size) { fail NotBlank { position } }

  // The file grows by whole tablets. A failed sync can ruin the space that a file has just gained,
  // and this keeps that from including the blank part of a tablet that's in use.
  end = (position + bytes.size).round_up(@layout.tablet_size)
  if end >= @known_size {  // Only such a write could hide that the file has shrunk.
    if end > @size() { @file.resize(end) }
    @known_size = end
  }

  if @stamina is some(strength) {
    needed = marks.end_of_marks(bytes)
    if strength < needed {
      @stamina = 0
      @file.write_at(position, bytes[..strength])
      fail Fainted {}
    }

    @stamina = strength - needed
  }

  @file.write_at(position, bytes)
}

// Returns once everything that has been carved would survive a power cut.
pub fn Stone.settle(self) {
  @file.sync()
  _ = @size()  // What was synced has to be there still.
}
