// The answer to `who`: a tenure, with both of its dates.
import time { Date }
import ./archive { Archive, Branch }
import ./day
import ./node
import ./sheet { Malformed, Sheet }
import ./stone { TabletNumber }

// `until` is none if the tenure still stands.
pub data Citation { holder: Text, since: Date, until: Date? }

// The tenure that stands at the end of that day.
pub fn find(edit opened: Archive, castle: Str, date: Date) -> Citation? {
  // It began by that day, and ended after it.
  claim if succeeds and result is some(cited) {
    cited.since <= date and not (cited.until is some(end) and end <= date)
  }

  held = try opened.holding(castle, date)
  until: Date? = match held.outlook {
    :ends_on(end) => end
    :moves_on(move) => find_end(edit opened, castle, held.since, move)
    :stands => none
  }

  Citation { holder: held.holder, since: held.since, until }
}

// The tenure hadn't ended before `start`. A quiet castle may be copied to any number of later
// leaves, but a lookup on any day shows whether the tenure has ended by then. So this halves them.
fn find_end(edit opened: Archive, castle: Str, since: Date, start: Date) -> Date? {
  claim if succeeds and result is some(end) { end >= start }

  var moves = Moves {}, earliest = start, ended_by: Date? = none
  while not (ended_by is some(latest) and latest <= earliest) {
    invariant earliest >= start and not (ended_by is some(end) and end < start)

    days = moves.between(opened, castle, earliest, ended_by)

    // Most tenures still stand in the last leaf, or end in the first, so those are tried first.
    tried = if days.is_empty() {
      earliest
    } else if ended_by is none {
      days[days.size - 1]
    } else if earliest == start {
      earliest
    } else {
      days[(days.size - 1) / 2]
    }

    if opened.holding(castle, tried) is some(held) and held.since == since {
      match held.outlook {
        :ends_on(end) => return end
        :moves_on(move) => earliest = move
        :stands => return none
      }
    } else {
      ended_by = tried
    }
  }

  ended_by
}

// For each branch that has been read, the days on which the castle moved to another of its
// children. They only choose which days are tried, so they can't change an answer.
type Moves { by_branch: Map<TabletNumber, List<Date>> = Map() }

// The moves strictly between two dates, from the first branch that has any. Parents come before
// their children, so these divide that time as coarsely as the tree does.
fn Moves.between(edit self, opened: Archive, castle: Str, from: Date, to: Date?) -> List<Date> {
  claim every move in result { from < move }

  for number, branch in opened.branches {
    days = @by_branch
      .get_or_insert_by(number, () => moves_in(branch, castle))
      .filter(move => from < move and not (to is some(end) and move >= end))
    if not days.is_empty() { return days }
  }

  []
}

fn moves_in(branch: Branch, castle: Str) -> List<Date> {
  var sheet = Sheet()
  sheet.start_node(is_leaf: false)
  sheet.add(branch.entries, day.last) catch Malformed {} {
    panic("a branch is checked before it's kept")
  }

  node.pointers_for(castle, sheet, sheet.all()).map(pointer => day.to_date(pointer.day))
}

pub fn line(answer: Citation?) -> Text {
  cited = answer else return "nobody\n"
  until = cited.until else return "{cited.holder}, since {cited.since}\n"
  "{cited.holder}, since {cited.since}, until {until}\n"
}
