// Looks for the work of sittings whose seals have been lost. A register that has lost its end can
// look just as it once did, so nothing short of this shows that its latest seal is the latest.
import ./day
import ./leavings
import ./node { Link, leaf_level }
import ./register { Register }
import ./sheet { Sheet }
import ./stone { Damaged, Stone, TabletNumber }
import ./tablet

// Returns the register, after reading every tablet that a later sitting could have carved on. Those
// are the nodes that are in use, and any that the seal doesn't count.
pub fn open(edit stone: Stone) -> Register {
  var found = register.find(edit stone)
  found.tally_unsealed(edit stone)

  today = found.summary.last_date
  var due = List<Link>(), seen = Set<TabletNumber>(), sheet = Sheet()
  if found.summary.root is some(root) { due.push(Link { tablet: root }) }
  while due.pop() is some(link) {
    if not seen.add(link.tablet) { continue }  // Only forged stone leads to a node twice.
    outline = node.scan(edit stone, found, link, today, edit sheet, (edit open, entries) => {
      if not open.is_leaf { open.add(entries, day.of(today)) }
    }) catch Damaged(damage) {
      // A damaged leaf needn't stop the recording of other leaves' castles.
      if is_leaf_that_ends_as_sealed(edit stone, found, link) { continue }
      fail damage
    }

    found.leavings.add_spoiled(link.tablet, outline.later_stamps)
    for row in sheet.current() {
      child = node.pointed_to(sheet.bytes(row.target))
      due.push(Link { tablet: child, parent_level: outline.level })
    }
  }

  found
}

fn is_leaf_that_ends_as_sealed(edit stone: Stone, found: Register, link: Link) -> Bool {
  if link.parent_level != leaf_level + 1 { return false }
  var leaf = tablet.read(edit stone, link.tablet)
  stamps = leavings.stamps_on(edit leaf, stone, tablet.heading_end)
  stamps.ends_whole and stamps.found.last() is some(stamp) and stamp <= found.summary.events
}
