// Drafts the lines of a load as they're read, and has them committed a batch at a time.
import ./event
import ./feed { Input }
import ./lines { Ends }
import ./quick
import ./scribe { Scribe }

pub data BadLine { number: Int, message: Text }

// The input ended after this many events, with more still to be skipped.
pub data SkipPastEnd { skip: Size, events: Size }

// How much is read at once, and how much of that is parsed at once. Both stay in the cache.
const read_size = 32 * 1024
const piece_size = 16 * 1024

// A spreadsheet may save one at the start of its file.
pub fn skip_byte_order_mark(edit input: Input) {
  mark = "\u{feff}"
  _ = input.fill(mark.size)
  if input.buffered().starts_with(mark) { input.skip(mark.size) }
}

pub type Loader {
  writer: Scribe,
  batch: Int,
  skip: Size,
  skipped: Size = 0,
  lines_done: Size = 0,
  ends: Ends = Ends(),
  parsed: List<quick.Line> = [],
} where batch >= 1

pub fn Loader.new(take writer: Scribe, batch: Int, skip: Size) -> Loader {
  require batch >= 1

  Loader { writer, batch, skip }
}

// The file is checked before each batch too, since many may come from one read.
pub fn Loader.add_file<E>(edit self, edit input: Input, commit: fn(edit Scribe) fails E) {
  var wanted = read_size
  while input.fill(wanted) >= wanted {
    used =
      @add_most(input.buffered(), (edit writer) => commit_if_unchanged(edit writer, input, commit))
    input.skip(used)
    wanted = max(read_size, 2 * input.buffered().size)  // It's more only for a very long line.
  }

  @add_last(input.buffered(), (edit writer) => commit_if_unchanged(edit writer, input, commit))
}

fn commit_if_unchanged<E>(edit writer: Scribe, input: Input, commit: fn(edit Scribe) fails E) {
  input.check_unchanged()
  commit(edit writer)
}

// Adds all of the input that's left.
pub fn Loader.add_last<E>(edit self, text: [u8], commit: fn(edit Scribe) fails E) {
  var rest = text[@add_most(text, commit)..]
  while not rest.is_empty() {
    size = if rest.find('\n') is some(end) { end + 1 } else { rest.size }
    @add_line(rest[..size], commit)
    rest = rest[size..]
  }

  if @skipped < @skip { fail SkipPastEnd { skip: @skip, events: @skipped } }
  commit(edit @writer)
}

// Adds whole lines, apart from the last few, which serve as padding. Returns how many bytes it
// used.
fn Loader.add_most<E>(edit self, text: [u8], commit: fn(edit Scribe) fails E) -> Size {
  var used: Size = 0
  while text.size - used > lines.padding {
    rest = text[used..]
    @ends.find(rest[..min(rest.size - lines.padding, piece_size)])
    if @ends.all().last() is some(end) {
      used += Int(end) + 1
      @add_piece(rest, commit)
    } else {
      end = rest.find('\n') else break
      used += end + 1
      @add_line(rest[..end + 1], commit)
    }
  }

  used
}

// Adds the lines of `text` that end at `ends`.
fn Loader.add_piece<E>(edit self, text: [u8], commit: fn(edit Scribe) fails E) {
  count = @ends.all().size
  @parsed.grow_to(count, quick.Line {})
  quick.parse(text, @ends.all(), edit @parsed[..count])
  @writer.look_ahead(edit @parsed[..count])

  var next = 0
  while next < count {
    if @skipped == @skip {
      wanted = min(count - next, @batch - @writer.events_drafted())
      drafted = @writer.draft_run(text, @parsed[next..next + wanted])
      next += drafted
      @lines_done += drafted
      if @writer.events_drafted() == @batch { commit(edit @writer) }
      if drafted == wanted { continue }
    }

    start = if next == 0 { 0 } else { Int(@ends.all()[next - 1]) + 1 }
    @add_line(text[start..Int(@ends.all()[next]) + 1], commit)
    next += 1
  }
}

// Takes off the LF or CR LF, or returns none if the line has neither.
fn without_ending(line: [u8]) -> [u8]? {
  text = try line.strip_suffix("\n")
  text.strip_suffix("\r") else text
}

// The plain way, which copes with any line. It comes with its ending, if it has one.
fn Loader.add_line<E>(edit self, line: [u8], commit: fn(edit Scribe) fails E) {
  @lines_done += 1
  if without_ending(line) is some([]) { return }
  if @skipped < @skip {
    @skipped += 1
    return
  }

  if draft_line(edit @writer, line) is some(message) {
    commit(edit @writer)
    fail BadLine { number: @lines_done, message }
  }

  if @writer.events_drafted() == @batch { commit(edit @writer) }
}

// Returns what's wrong with the line, if it's refused.
fn draft_line(edit writer: Scribe, line: [u8]) -> Text? {
  claim before Scribe.draft(_, _) { line.last() == '\n' }

  text = without_ending(line) else return "it has no newline, so the input may have been cut off"
  happened = event.parse_line(text) catch mistake { return mistake.message }
  writer.draft(happened) catch scribe.Refusal(refusal) { return refusal.message() }
  none
}
