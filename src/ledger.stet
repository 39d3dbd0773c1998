// The ledger lists the nodes that faints have spoiled, since a node can't speak for itself: an
// inscription that has lost a mark looks just like one that was never finished.
//
// It's a second tree, built like the first, and the seal names its root. For each spoiled node that
// was retired it has a grant, dated that day, whose castle is the node's tablet and whose holder is
// where the inscriptions that count there end. It's only ever searched for the latest date, so its
// own spoiled nodes are never reached, and needn't be listed. Nor is a root that was copied whole.
import time { Date }
import ./stone { TabletNumber }
import ./tablet { Space }

// A writer keeps the castles of both trees in one table, and no real name starts with a space.
pub fn castle_for(number: TabletNumber) -> Text { " {number}" }

pub fn holder_for(counted: Space) -> Text { "{counted.used}" }

// Whether a node's grant explains the marks after `readable`, which a search for `date` came upon.
// The reader may have got further than the mender did, through leavings that were finished.
pub fn explains(holder: Str, retired_on: Date, readable: Space, date: Date) -> Bool {
  date < retired_on and holder.to_int() is some(counted) and counted <= readable.used
}
