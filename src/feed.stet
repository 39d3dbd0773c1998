// What a load reads: a file, which mustn't change meanwhile, or a stream.
import io

pub data InputChanged {}

pub type Input { reader: io.Reader, source: Source? }

// The reader's file, and how it stood before any of it was read.
type Source { file: io.File, at_first: io.Stat }

// It's standard input if there's no path.
pub fn open(path: Path?) -> Input {
  opened = if path is some(named) { io.open(named) } else { io.open_stdin() }
  file = take opened else return Input { reader: io.stdin(), source: none }
  at_first = file.stat()
  Input { reader: file.reader(), source: Source { file, at_first } }
}

pub fn Input.is_stream(self) -> Bool { @reader.size() is none }

// If this passes, all that has been read from a file so far was read before any change to it.
pub fn Input.check_unchanged(self) {
  if @source is some(source) and not @is_stream() {
    (was, now) = (source.at_first, source.file.stat())
    if now.size != was.size or now.modified != was.modified { fail InputChanged {} }
  }
}

// Reads until this many bytes are buffered or the input ends, and returns how many are.
pub fn Input.fill(edit self, wanted: Size) -> Int {
  count = @reader.fill(wanted) catch failure {
    @check_unchanged()  // A read fails if the file has become shorter.
    fail failure
  }

  @check_unchanged()
  count
}

pub fn Input.buffered(self) -> [u8] { @reader.buffered() }

pub fn Input.skip(edit self, count: Size) { @reader.skip(count) }

pub fn Input.read_all(take self) -> List<u8> { (take @reader).read_all() }
