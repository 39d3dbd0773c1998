// Tells blank stone from some other file. Stone is blank until its first seal is finished, so it
// may hold any number of attempts at that seal.
import ./marks
import ./seal { Seal, Summary, register_heading }
import ./stone { Layout, Stone }
import ./tablet { Space, Tablet }
import ./version { Version }

// Whether the tablet has nothing but some of the marks that open a chronicle's first sitting.
// Until a heading is finished the layout is only a guess, so they may be those of either, wherever
// a small tablet would start. An earlier version may have carved them.
pub fn is_first_attempt(found: Tablet, stone: Stone) -> Bool {
  var piece = List.filled(Layout.small.tablet_size, marks.blank)
  for offset in 0..found.size by piece.size {
    position = found.number * found.size + offset
    stone.read(position, edit piece)
    if not marks.is_blank(piece) and not could_open_chronicle(piece, position) { return false }
  }

  true
}

fn could_open_chronicle(piece: [u8], position: Size) -> Bool {
  Layout.all.any(layout => {
    space = Space { layout, tablet: position / layout.tablet_size }
    version.unmended.any(begun_in => marks.is_part_of(piece, first_marks(space, begun_in)))
  })
}

// The heading and the opening seal that a version carves first.
pub fn first_marks(space: Space, begun_in: Version) -> List<u8> {
  var due = List<u8>()
  seal = Seal { summary: Summary { version: begun_in }, is_opening: true }
  space.compose(edit due, register_heading(space.tablet), seal.encode())
  due
}
