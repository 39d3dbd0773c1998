// Events for the tests to record.
import random
import time { Date }
import ./event { Event }

pub fn day(number: Int) -> Date {
  Date { year: 1066, month: 1, day: 1 }.plus_days(number) else panic("a test's day is out of range")
}

pub fn grant(day_number: Int, castle: Str, holder: Str = "Odo") -> Event {
  Event { date: day(day_number), castle, holder }
}

pub fn forfeit(day_number: Int, castle: Str) -> Event {
  Event { date: day(day_number), castle, holder: none }
}

// They fill several small leaves, so the root is a branch. "a", "m" and "z" belong in different
// ones.
pub fn many_castles() -> List<Event> {
  List.filled_by(30, i => grant(0, "{if i < 15 { "g" } else { "t" }}{i}".pad_end(255, '.')))
}

// Names are padded to `name_size`. With the longest, a node holds so few entries that a few hundred
// events make a deep tree. About half of the events share their day with the one before.
pub fn drawn_events(seed: u8, count: Size, castles: Size, name_size: Size) -> List<Event> {
  var rng = random.new(seed), held = Set<Text>(), day_number = 0
  List.filled_by(count, index => {
    day_number += rng.below(2)
    castle = "c{rng.below(castles)}".pad_end(name_size, '.')
    if rng.below(3) == 0 and held.swap_remove(castle) {
      return Event { date: day(day_number), castle, holder: none }
    }

    held.add(castle)
    Event {
      date: day(day_number),
      castle,
      holder: "h{index}".pad_end(rng.below(name_size + 1), '.'),
    }
  })
}
