// The three versions of the stone, and how they differ. A chronicle stays in the version that began
// it, so that the program of that time can still use it. Each seal shows which by its bracket.
//
// The size of the tablets is a separate matter, which their headings show (see `stone.Layout`).
import time { Date }
import ./marks

pub type Version =
  // Of the faints that were mended, it only keeps what the last event's date was at the latest. So
  // any node may pass as spoiled for earlier dates. The event that fills a leaf gets no entry, and
  // copies look like other entries, so its history is just each day's outcome (see outcomes.stet).
  | before_ledger(mended_on: Date)
  // It lists the nodes that faints have spoiled (see ledger.stet). Its leaves are as they were.
  | with_ledger(ledger: LedgerRoot?)
  // It has a ledger too. Each event has an entry of its own, and copies are marked (see node.stet).
  | with_every_event(ledger: LedgerRoot?)

// Fresh stone is begun in this one.
pub const newest = Version.with_every_event(none)

// Each version, as it is until a faint has been mended.
pub const unmended = [Version.before_ledger(marks.first_date), :with_ledger(none), newest]

// An opening seal starts with the first of these, and a closing seal with the second.
pub table brackets(version: Version) -> (u8, u8) {
  :before_ledger(_)    => ('(', ')')
  :with_ledger(_)      => ('[', ']')
  :with_every_event(_) => ('<', '>')
}

// The version whose seals may start with this mark, as it is until a faint has been mended.
pub fn of_bracket(mark: u8) -> Version? {
  unmended.first_where(version => brackets(version).0 == mark or brackets(version).1 == mark)
}

pub fn Version.keeps_every_event(self) -> Bool { self is :with_every_event(_) }

// It's none until a faint has spoiled a node, and always if the version has no ledger.
pub fn Version.ledger(self) -> LedgerRoot? {
  match self {
    :before_ledger(_) => none
    :with_ledger(root) | :with_every_event(root) => root
  }
}

// A seal ends in one field for what its version keeps of the faints that were mended.
pub const mending_width = marks.date_width

// It has to fit in that field.
pub type LedgerRoot = Int where 0 < it < 1 << 28

pub fn Version.encode_mending(self) -> List<u8> {
  match self {
    :before_ledger(mended_on) => marks.date(mended_on)
    :with_ledger(root) | :with_every_event(root) => marks.number(root else 0, mending_width)
  }
}

// The same version, with what that field says at this place in a seal.
pub fn Version.parse_mending(self, seal: [u8], at: Size) -> Version? {
  root = LedgerRoot.of(try marks.read_number(seal, at, mending_width))
  match self {
    :before_ledger(_) => :before_ledger(try marks.read_date(seal, at))
    :with_ledger(_) => :with_ledger(root)
    :with_every_event(_) => :with_every_event(root)
  }
}
