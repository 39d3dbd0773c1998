import file_details
import random
import system { FakeDisk }
import tasks

with Fs, Disk, FileInfo, FileControl = FakeDisk.new()

const tablet_size = Layout.large.tablet_size

fn Stone.tablet(self, number: Size) -> List<u8> {
  var bytes = List.filled(tablet_size, u8('?'))
  @read(number * tablet_size, edit bytes)
  bytes
}

test "stone is blank wherever it hasn't been carved" {
  var stone = open_to_carve("stone")
  expect stone.tablet_count() == 0
  stone.carve(tablet_size + 2, "ab")
  expect stone.tablet_count() == 2
  expect stone.tablet(1) == concat([[0, 0], "ab", List.filled(tablet_size - 4, u8(0))])
  expect marks.is_blank(stone.tablet(0)) and marks.is_blank(stone.tablet(9))
}

test "a mark can't be carved over, even with the same mark" {
  var stone = open_to_carve("stone")
  stone.carve(2, "cd")
  expect stone.carve(each(0, 2, 3), "cde") fails NotBlank { .. }
  expect stone.tablet(0) == concat([[0, 0], "cd", List.filled(tablet_size - 4, u8(0))])
}

test "a mark can't be carved over anywhere in a long stretch, even with a blank" {
  var stone = open_to_carve("stone")
  stone.carve(each(1, 8191, 8192, 8193, tablet_size - 1), "m")
  expect stone.carve(1, List.filled(tablet_size - 1, each(u8('x'), marks.blank))) fails NotBlank {
    ..,
  }
}

test "the mason faints partway through an inscription" {
  var stone = open_to_carve("stone", faint_after: 5)
  stone.carve(0, "abc")
  expect stone.carve(3, "defg") fails Fainted {}
  expect Fs.files["stone"] == concat(["abcde", List.filled(tablet_size - 5, u8(0))])
}

// An earlier version's writer takes the file's lock, and no other.
type Visitor = reader | writer | earlier_writer

// The times are counted from the start of the test.
data Visit { visitor: Visitor, arrived: Duration, entered: Duration, left: Duration }

fn visit(visitor: Visitor, delay: Duration, stay: Duration) -> Visit {
  start = Clock.monotonic()
  _ = tasks.sleep(delay)
  arrived = Clock.monotonic() - start
  _held = match visitor {
    :reader => open_to_read("stone")
    :writer => open_to_carve("stone")
    :earlier_writer => {
      file = io.open_to_write("stone")
      file.lock()
      Stone { file }
    }
  }

  entered = Clock.monotonic() - start
  _ = tasks.sleep(stay)
  Visit { visitor, arrived, entered, left: Clock.monotonic() - start }
}

test "however commands arrive, a writer is alone, and no later question gets ahead of it" (
  seed: u16,
) {
  var rng = random.new(seed)
  Fs.files["stone"] = []
  plans = List.filled_by(20, at => {
    visitor: Visitor =
      [Visitor.reader, :reader, :reader, :reader, :writer, :earlier_writer][rng.below(6)]
    (visitor, 10ms * at, 1ms * rng.below(50))
  })

  visits = tasks.map(plans, ((visitor, delay, stay)) => visit(visitor, delay, stay))
  for at, one in visits {
    for later in visits[at + 1..] {
      if one.visitor is not :reader or later.visitor is not :reader {
        expect one.left <= later.entered or later.left <= one.entered
      }

      if one.visitor is :writer and later.visitor is :reader { expect one.left <= later.entered }
    }

    // A question that finds no writer there goes straight in, whoever else is reading.
    finds_writer =
      visits[..at].any(other => other.visitor is not :reader and other.left >= one.arrived)
    if one.visitor is :reader and not finds_writer { expect one.entered == one.arrived }
  }
}

test "a question needs only permission to read" {
  Fs.files["stone"] = []
  file_details.chmod("stone", 0x124)  // That's r--r--r--.
  expect open_to_carve("stone") fails io.Error { reason: :denied, .. }
  expect open_to_read("stone").tablet_count() == 0
}
