// The plain replay that the tree's answers are compared with. It shares no code with the tree.
import time { Date }
import ./citation { Citation }
import ./event { Event }

pub data Holding { castle: Text, holder: Text, since: Date }

// Who holds what at the end of that day, in order of castle.
pub fn replay(events: [Event], date: Date) -> List<Holding> {
  var held = Map<Text, Holding>()
  for happened in events {
    if happened.date > date { continue }
    if happened.holder is some(holder) {
      held[happened.castle] = Holding { castle: happened.castle, holder, since: happened.date }
    } else {
      _ = held.swap_remove(happened.castle)
    }
  }

  held.values().sorted_by(holding => holding.castle[..])
}

// What `who` should say: the castle's last event up to that day, and the date of its first after.
pub fn plain_citation(events: [Event], castle: Str, date: Date) -> Citation? {
  latest = try events.last_where(happened => happened.date <= date and happened.castle == castle)
  next = events.first_where(happened => happened.date > date and happened.castle == castle)
  Citation { holder: try latest.holder, since: latest.date, until: next?.date }
}

pub fn listing(holdings: [Holding]) -> List<u8> {
  holdings.map(held => "{held.castle}\t{held.holder}\t{held.since}\n").join("").into_bytes()
}

// The options of a history.
pub data Asked {
  from: Date? = none,
  to: Date? = none,
  castle: event.Name? = none,
  holder: event.Name? = none,
}

// The lines that a history of these events should have.
pub fn plain_history(events: [Event], asked: Asked = Asked {}) -> List<Event> {
  var holders = Map<Text, event.Name?>(), kept = List<Event>()
  for happened in events {
    held_by = replace(edit holders.get_or_insert(happened.castle, none), happened.holder)
    if asked.from is some(from) and happened.date < from { continue }
    if asked.to is some(to) and happened.date > to { continue }
    if asked.castle is some(castle) and happened.castle != castle { continue }
    if asked.holder is some(holder) and happened.holder != holder and held_by != holder { continue }
    kept.push(happened)
  }

  kept.sorted_by(happened => (happened.date, happened.castle[..]))
}

// Each castle's last event of each day, unless it's the forfeit of one that wasn't held the night
// before.
pub fn days_outcomes(events: [Event]) -> List<Event> {
  var held = Set<Text>(), kept = List<Event>()
  for one_day in events.chunks_by(happened => happened.date) {
    var latest = Map<Text, Event>()
    for happened in one_day { latest[happened.castle] = happened }
    for castle, happened in latest {
      was_held = held.swap_remove(castle)
      if happened.holder is not none { held.add(castle) }
      if happened.holder is not none or was_held { kept.push(happened) }
    }
  }

  kept
}
