import system { FakeDisk }

with Fs, Disk, FileInfo, FileControl = FakeDisk.new()

test "stone is blank wherever it hasn't been carved" {
  var stone = open_to_carve("stone")
  expect stone.tablet_count() == 0
  stone.carve(tablet_size + 2, "ab")
  expect stone.tablet_count() == 2
  expect stone.read(1) == concat([[0, 0], "ab", List.filled(tablet_size - 4, u8(0))])
  expect marks.is_blank(stone.read(0)) and marks.is_blank(stone.read(9))
  expect stone.tablets_read == 3
}

test "a mark can't be carved over, even with the same mark" {
  var stone = open_to_carve("stone")
  stone.carve(2, "cd")
  expect stone.carve(each(0, 2, 3), "cde") fails NotBlank { .. }
  expect stone.read(0) == concat([[0, 0], "cd", List.filled(tablet_size - 4, u8(0))])
}

test "the mason faints partway through an inscription" {
  var stone = open_to_carve("stone", faint_after: 5)
  stone.carve(0, "abc")
  expect stone.carve(3, "defg") fails Fainted {}
  expect Fs.files["stone"] == concat(["abcde", List.filled(tablet_size - 5, u8(0))])
}
