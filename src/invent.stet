// Makes up a history to try the chronicle on. The same seed always gives the same one.
import random
import time { Date }
import ./event { Event, Name }

const first_day = Date { year: 1066, month: 10, day: 14 }.day_number()
const last_day = Date { year: 1485, month: 8, day: 22 }.day_number()

const stems: List<Text> = [
  "Alder", "Ash", "Black", "Bram", "Cold", "Crow", "Dun", "Elm", "Fen", "Grim", "Hart", "Holm",
  "Iron", "Kings", "Lang", "Mar", "Nor", "Oak", "Pen", "Raven", "Stan", "Thorn", "Wen", "Wolf",
]

const endings: List<Text> = [
  "borough", "bridge", "bury", "caster", "cliffe", "combe", "dale", "ford", "gate", "haven",
  "hurst", "mere", "moor", "stead", "wick", "worth",
]

const given_names: List<Text> = [
  "Adela", "Alan", "Baldwin", "Eleanor", "Fulk", "Geoffrey", "Hawise", "Hugh", "Isabel", "Matilda",
  "Nicola", "Odo", "Ranulf", "Roger", "Sibyl", "William",
]

const place_count = stems.size * endings.size

// Each number has a different name. Once the names run out they're used again, as in "Ashford 2".
fn place(number: Int) -> Text {
  require number >= 0

  name = "{stems[number % stems.size]}{endings[number / stems.size % endings.size]}"
  if number < place_count { name } else { "{name} {number / place_count + 1}" }
}

fn as_name(take text: Text) -> Name {
  Name.of(text) else panic("invented names are short and plain")
}

// The events are spread evenly from Hastings to Bosworth.
pub fn each_event<E>(count: Size, castles: Int, seed: u32, handle: fn(Event) fails E) {
  require castles >= 1

  var rng = random.new(seed), held = Set<Int>()
  for index in 0..count {
    date = Date.from_day_number(first_day + Int(i128(index) * (last_day - first_day) / count))
    castle = rng.below(castles)
    var holder: Name? = none
    is_forfeit = rng.below(5) == 0 and held.swap_remove(castle)
    if not is_forfeit {
      held.add(castle)
      given_name = given_names[rng.below(given_names.size)]
      holder = as_name("{given_name} of {place(rng.below(place_count))}")
    }

    handle(Event { date, castle: as_name(place(castle)), holder })
  }
}

expect Set.of(List.filled_by(1000, number => place(number))).size == 1000
