// The tests' own spelling of what's on stone. It's here to check the code's, so it mustn't be taken
// from seal.stet or version.stet.
import ./marks
import ./stone { Layout }
import ./tablet { Heading, Space }

pub const heading_size = 20
pub const seal_size = 33

// The level in the heading of a tablet that starts with these bytes. A leaf's is 1.
pub fn level_of(tablet: [u8]) -> Int { Int(tablet[9]) - 128 }

pub fn is_register(tablet: [u8]) -> Bool { level_of(tablet) == 0 }

// Whether it's a leaf whose first entry's castle starts with a space. That comes after the heading,
// an inscription's head, a stamp and a date.
pub fn is_ledger(tablet: [u8]) -> Bool { tablet[heading_size + 3 + 6 + 4] == ' ' }

pub table EarlierVersion | opening: Str {
  before_ledger          | "("
  with_ledger            | "["
}

// It has that version's first seal, in which every number is 0.
pub fn first_tablet_of(version: EarlierVersion, layout: Layout) -> List<u8> {
  var carved = List<u8>()
  seal = concat([version.opening, List.filled(24, marks.digit(0))])
  Space { layout, tablet: 0 }.compose(edit carved, Heading { level: 0, register: 0 }, seal)
  carved.grow_to(layout.tablet_size, marks.blank)
  carved
}
