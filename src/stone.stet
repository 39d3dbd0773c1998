// The simulated stone: a file that's divided into tablets, in which each byte can be carved once.
// Everything past the end of the file is blank.
import io
import ./marks

pub const tablet_size = 4096

// A tablet's place in the file, counting from 0.
pub type TabletNumber = Int where 0 <= it < 1 << 35

// A tablet holds something that neither a finished inscription nor a faint could have left.
pub data Damaged { tablet: TabletNumber }

// The simulated mason ran out of strength partway through an inscription.
pub data Fainted {}

// The stone refused an inscription that would have covered a mark.
pub data NotBlank { position: Size }

pub type Stone {
  file: io.File,
  stamina: Size? = none,  // how many more bytes the mason can carve, if a faint is planned
  pub readonly tablets_read: Size = 0,
}

// Waits for any writer to finish.
pub fn open_to_read(path: Path) -> Stone {
  file = io.open(path)
  file.lock(shared: true)
  Stone { file }
}

// Waits for all other readers and writers to finish.
pub fn open_to_carve(path: Path, faint_after: Size? = none) -> Stone {
  file = io.open_to_write(path)
  file.lock()
  Stone { file, stamina: faint_after }
}

pub fn Stone.tablet_count(self) -> Size { @file.size().ceil_div(tablet_size) }

pub fn Stone.read(edit self, tablet: TabletNumber) -> List<u8> {
  var bytes = List.filled(tablet_size, marks.blank)
  _ = @file.read_at(tablet * tablet_size, edit bytes)
  @tablets_read += 1
  bytes
}

fn is_uncarved(file: io.File, position: Size, size: Size) -> Bool {
  var bytes = List.filled(size, marks.blank)
  _ = file.read_at(position, edit bytes)
  marks.is_blank(bytes)
}

// This is the only code that writes to the file. What it carves isn't durable until `settle`.
pub fn Stone.carve(edit self, position: Size, bytes: [u8]) {
  claim before io.File.write_at(_, at, data) {
    last is_uncarved(_, looked_at, size) returned true and looked_at == at and data.size <= size
  }

  claim before io.File.resize(_, size) { last io.File.size returned had and size > had }

  // The file grows by whole tablets. A failed sync can ruin the space that a file has just gained,
  // and this keeps that from including the blank part of a tablet that's in use.
  end = (position + bytes.size).round_up(tablet_size)
  if end > @file.size() { @file.resize(end) }

  if not is_uncarved(@file, position, bytes.size) { fail NotBlank { position } }

  if @stamina is some(strength) {
    if strength < bytes.size {
      @stamina = 0
      @file.write_at(position, bytes[..strength])
      fail Fainted {}
    }

    @stamina = strength - bytes.size
  }

  @file.write_at(position, bytes)
}

// Returns once everything that has been carved would survive a power cut.
pub fn Stone.settle(self) { @file.sync() }
