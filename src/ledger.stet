// The ledger lists the nodes that faints have spoiled, since a node can't speak for itself: an
// inscription that has lost a mark looks just like one that was never finished.
//
// It's a second tree, built like the first, and the seal names its root. For each spoiled node that
// was retired it has a grant, dated that day, whose castle is the node's tablet and whose holder is
// where the inscriptions that count there end. It's only ever searched for the latest date, so its
// own spoiled nodes are never reached, and needn't be listed. Nor is a root that was copied whole.
import time { Date }
import ./entry { Current }
import ./node { Link, leaf_level }
import ./register { Register }
import ./sheet { Sheet }
import ./stone { Damaged, Stone, TabletNumber }
import ./tablet { Level, Space }

// A writer keeps the castles of both trees in one table, and no real name starts with a space.
pub fn castle_for(number: TabletNumber) -> Text { " {number}" }

pub fn holder_for(counted: Space) -> Text { "{counted.used}" }

// When a spoiled node was retired, and where the inscriptions that count there end.
pub data Listed { retired_on: Date, counted: Int }

// A history looks up every node that it reads, so this keeps the ledger's own nodes once it has
// read them.
pub type Reader { nodes: Map<TabletNumber, (Level, Current)> = Map() }

pub fn Reader.new() -> Reader { Reader {} }

pub fn Reader.find(
  edit self,
  edit stone: Stone,
  register: Register,
  number: TabletNumber,
) -> Listed? {
  root = try register.summary.version.ledger()
  castle = castle_for(number)
  var link = Link { tablet: root }
  loop {
    damaged = Damaged { tablet: link.tablet }
    if not @nodes.has(link.tablet) { @nodes[link.tablet] = read(edit stone, register, link) }
    (level, current) = @nodes[link.tablet]
    if not link.may_lead_to(level) { fail damaged }

    nearest = current.at_or_before(castle)
    if level > leaf_level {
      link = node.child(nearest else fail damaged, level)
    } else if nearest is some(grant)
        and grant.castle == castle
        and grant.target is :holder(holder) {
      return Listed { retired_on: grant.date, counted: holder.to_int() else fail damaged }
    } else {
      return none
    }
  }
}

fn read(edit stone: Stone, register: Register, link: Link) -> (Level, Current) {
  var sheet = Sheet(), current = Current()
  found = node.spread(edit stone, register, link, register.summary.last_date, edit sheet)
  for row in sheet.current() { current.apply(node.entry_for(sheet, row)) }
  (found.level, current)
}
