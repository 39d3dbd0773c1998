// The answer to `history`: which events it keeps, what order they go in, and how they're printed.
import time { Date }
import ./day { Day }
import ./event { Mistake, Name }

// The span includes both of its days.
pub data Filter {
  from: Day = day.first,
  to: Day = day.last,
  castle: Name? = none,
  holder: Name? = none,
}

pub fn Filter.new(from: Date?, to: Date?, take castle: Name?, take holder: Name?) -> Filter {
  claim fails == (from is some(start) and to is some(end) and start > end)
  claim if succeeds { result.castle == old castle and result.holder == old holder }
  claim every date: Date {
    if succeeds {
      (result.from <= day.of(date) <= result.to) == ((from else date) <= date <= (to else date))
    }
  } by {
    day.keeps_dates(date, from else date)
    day.keeps_dates(to else date, date)
  }

  if from is some(start) and to is some(end) and start > end { fail Mistake.backward_span }
  Filter {
    from: from.map(date => day.of(date)) else day.first,
    to: to.map(date => day.of(date)) else day.last,
    castle,
    holder,
  }
}

// An event, and who held its castle just before. An empty name stands for nobody.
pub data Change { day: Day, castle: [u8], holder: [u8], held_by: [u8] }

pub fn Filter.keeps_castle(self, castle: [u8]) -> Bool {
  not (@castle is some(name) and name.bytes != castle)
}

fn Filter.keeps(self, change: Change) -> Bool {
  @from <= change.day <= @to
    and @keeps_castle(change.castle)
    and not (@holder is some(name) and name.bytes != change.holder and name.bytes != change.held_by)
}

// There may be millions, so their names share one list. The holder's follows the castle's.
data Kept { day: Day, castle_size: u16, holder_size: u16, at: Size }

spec fn Kept.is_in(self, names: [u8]) -> Bool { @at + @castle_size + @holder_size <= names.size }

fn Kept.castle(self, names: [u8]) -> [u8] { names[@at..@at + @castle_size] }

fn Kept.holder(self, names: [u8]) -> [u8] { names[@at + @castle_size..][..@holder_size] }

pub type Annals { pub readonly filter: Filter, names: List<u8> = [], events: List<Kept> = [] }
  claim every kept in @events { kept.is_in(@names) }

pub fn Annals.new(take filter: Filter) -> Annals { Annals { filter } }

pub fn Annals.count(self) -> Size { @events.size }

// The events of one castle on one day have to be offered in the order that they were recorded.
pub fn Annals.offer(edit self, change: Change) {
  spec is_wanted = (old @filter).from <= change.day <= (old @filter).to
    and (if (old @filter).castle is some(name) { change.castle == name.bytes })
    and (if (old @filter).holder is some(name) {
      change.holder == name.bytes or change.held_by == name.bytes
    })

  // It keeps the event just if every option allows it, and leaves the others alone.
  claim @filter == old @filter and @events.size == old @events.size + Int(is_wanted)
  claim (old @events).is_prefix_of(@events) and (old @names).is_prefix_of(@names)
  claim if is_wanted {
    @events.last() is some(kept)
      and kept.day == change.day
      and kept.castle(@names) == change.castle
      and kept.holder(@names) == change.holder
  }

  if not @filter.keeps(change) { return }
  (castle_size, holder_size) = (u16(change.castle.size), u16(change.holder.size))
  @events.push(Kept { day: change.day, castle_size, holder_size, at: @names.size })
  @names.extend(change.castle)
  @names.extend(change.holder)
}

// Gives each event as the line that a load takes, by date, then by castle, then as offered.
pub fn Annals.each_line<E>(take self, print: fn([u8]) fails E) {
  sort(edit @events, @names)
  for kept in @events {
    print(line(day.to_date(kept.day), kept.castle(@names), kept.holder(@names)))
  }
}

fn sort(edit events: [Kept], names: [u8]) {
  proved require every kept in events { kept.is_in(names) }
  claim is_permutation(events, old events)
  claim every j in 0..events.size {
    every i in 0..j {
      events[i].day <= events[j].day
        and if events[i].day == events[j].day {
          not events[j].castle(names).less(events[i].castle(names))
        }
    }
  }

  claim keeps_ties(events, old events, (one, other) => one.is_before(other, names))

  events.sort_with((one, other) => one.is_before(other, names))
}

fn Kept.is_before(self, other: Kept, names: [u8]) -> Bool {
  if @day != other.day { @day < other.day } else { @castle(names).less(other.castle(names)) }
}

fn line(date: Date, castle: [u8], holder: [u8]) -> List<u8> {
  // A load takes it for the same event (see `event.is_parsed`).
  claim if event.is_a_name(castle) and (holder.is_empty() or event.is_a_name(holder)) {
    result.last() == '\n' and event.says(result[..result.size - 1], date, castle, holder)
  }

  if holder.is_empty() {
    concat(["{date}", "\tforfeit\t", castle, "\n"])
  } else {
    concat(["{date}", "\tgrant\t", castle, "\t", holder, "\n"])
  }
}
