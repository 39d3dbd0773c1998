// On stone that an earlier version began, the event that filled a leaf has no entry. A grant only
// shows among the leaf's copies, and a forfeit as a castle that's missing from them. What that
// stone does say is who held each castle at the end of each day, so each day's outcome is found
// from that.
import ./annals { Annals, Change }
import ./day { Day }

// One leaf says that a grant made on `since` stood at the end of each day from `start` to just
// before `end`. The next leaf may carry it on.
pub data Tenure { holder: List<u8>, since: Day, start: Day, end: Day }

pub type Outcomes { latest: Map<List<u8>, Tenure> = Map() }

pub fn Outcomes.new() -> Outcomes { Outcomes {} }

// Each castle's tenures have to come in order.
pub fn Outcomes.add(edit self, castle: [u8], take tenure: Tenure, edit found: Annals) {
  var held_by: [u8] = []
  if @latest.get(castle) is some(earlier) {
    if earlier.end == tenure.start {
      held_by = earlier.holder
    } else {
      forfeit(castle, earlier, edit found)
    }
  }

  if tenure.since == tenure.start {
    found.offer(Change { day: tenure.since, castle, holder: tenure.holder, held_by })
  }

  @latest[castle] = tenure
}

// Nothing follows these tenures. Any that's still standing ends after the history's span.
pub fn Outcomes.finish(self, edit found: Annals) {
  for castle, tenure in @latest { forfeit(castle, tenure, edit found) }
}

fn forfeit(castle: [u8], ended: Tenure, edit found: Annals) {
  found.offer(Change { day: ended.end, castle, holder: "", held_by: ended.holder })
}
