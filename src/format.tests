// The tests' own spelling of what's on stone. It's here to check the code's, so it mustn't be taken
// from seal.stet or version.stet.
import ./marks
import ./stone { Layout }
import ./tablet { Heading, Space }

pub table EarlierVersion | opening: Str {
  before_ledger          | "("
  with_ledger            | "["
}

// It has that version's first seal, in which every number is 0.
pub fn first_tablet_of(version: EarlierVersion, layout: Layout) -> List<u8> {
  var carved = List<u8>()
  seal = concat([version.opening, List.filled(24, marks.digit(0))])
  Space { layout, tablet: 0 }.compose(edit carved, Heading { level: 0, register: 0 }, seal)
  carved.grow_to(layout.tablet_size, marks.blank)
  carved
}
