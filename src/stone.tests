import system { FakeDisk }

with Fs, Disk, FileInfo, FileControl = FakeDisk.new()

const tablet_size = Layout.large.tablet_size

fn Stone.tablet(self, number: Size) -> List<u8> {
  var bytes = List.filled(tablet_size, u8('?'))
  @read(number * tablet_size, edit bytes)
  bytes
}

test "stone is blank wherever it hasn't been carved" {
  var stone = open_to_carve("stone")
  expect stone.tablet_count() == 0
  stone.carve(tablet_size + 2, "ab")
  expect stone.tablet_count() == 2
  expect stone.tablet(1) == concat([[0, 0], "ab", List.filled(tablet_size - 4, u8(0))])
  expect marks.is_blank(stone.tablet(0)) and marks.is_blank(stone.tablet(9))
}

test "a mark can't be carved over, even with the same mark" {
  var stone = open_to_carve("stone")
  stone.carve(2, "cd")
  expect stone.carve(each(0, 2, 3), "cde") fails NotBlank { .. }
  expect stone.tablet(0) == concat([[0, 0], "cd", List.filled(tablet_size - 4, u8(0))])
}

test "nor can one anywhere in a long stretch, even with a blank" {
  var stone = open_to_carve("stone")
  stone.carve(each(1, 8191, 8192, 8193, tablet_size - 1), "m")
  expect stone.carve(1, List.filled(tablet_size - 1, each(u8('x'), marks.blank))) fails NotBlank {
    ..,
  }
}

test "the mason faints partway through an inscription" {
  var stone = open_to_carve("stone", faint_after: 5)
  stone.carve(0, "abc")
  expect stone.carve(3, "defg") fails Fainted {}
  expect Fs.files["stone"] == concat(["abcde", List.filled(tablet_size - 5, u8(0))])
}
