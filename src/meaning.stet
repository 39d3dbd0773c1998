// What a node's entries mean, said slowly and plainly. Nothing here runs. The fast code that writes
// and reads entries has claims in these terms. All that they share with it is Day, which has its
// own.
import time
import ./day
import ./marks { date_width }
import ./tablet { number_width }

part proofs/meaning

// From this Day on, the castle has this holder or child. An empty target is a forfeit.
pub spec data Fact { day: Int, castle: List<u8>, target: List<u8> }

// An entry as it's carved. A reference has a number in place of its castle.
pub spec data Noted { day: Int, castle: List<u8>, target: List<u8>, refers_to: Int? }

// The lines of a text that ends in a newline, without their newlines.
pub spec fn lines_of(text: [u8]) -> [List<u8>] {
  decreases text.size

  if text.size == 0 { return [] }
  start = if text[..text.size - 1].find_last('\n') is some(end) { end + 1 } else { 0 }
  lines_of(text[..start]) + [text[start..text.size - 1]]
}

pub spec fn entry_in(line: [u8], is_leaf: Bool) -> Noted {
  if line.size < date_width {
    return Noted { day: 0, castle: [], target: [], refers_to: none }
  }

  (carved, fields) = (line.load_le32(0), line[date_width..])
  if is_leaf and fields.size >= 3 and fields[0] == '\t' {
    return Noted {
      day: carved,
      castle: [],
      target: fields[3..],
      refers_to: marks.value_of(fields[1..3]),
    }
  }

  tab = fields.find_or_end('\t')
  Noted {
    day: carved,
    castle: fields[..tab],
    target: fields[min(tab + 1, fields.size)..],
    refers_to: none,
  }
}

pub spec fn entries_in(text: [u8], is_leaf: Bool) -> [Noted] {
  lines_of(text).map(line => entry_in(line, is_leaf))
}

// It has a real date, and digits wherever it has a number.
pub spec fn is_well_formed(line: [u8], is_leaf: Bool) -> Bool {
  if line.size <= date_width or not day.is_day(line.load_le32(0)) { return false }
  (fields, entry) = (line[date_width..], entry_in(line, is_leaf))
  if entry.refers_to is not none { return fields[1] >= 128 and fields[2] >= 128 }
  if not fields.has('\t') { return false }
  if is_leaf { return entry.castle.size > 0 }
  entry.target.size >= number_width and every mark in entry.target[..number_width] { mark >= 128 }
}

pub spec fn has_names_in_utf8(entry: Noted, is_leaf: Bool) -> Bool {
  is_utf8(entry.castle) and (not is_leaf or is_utf8(entry.target))
}

pub spec fn is_readable_line(line: [u8], is_leaf: Bool) -> Bool {
  is_well_formed(line, is_leaf) and has_names_in_utf8(entry_in(line, is_leaf), is_leaf)
}

pub spec fn is_readable(text: [u8], is_leaf: Bool) -> Bool {
  every line in lines_of(text) { is_readable_line(line, is_leaf) }
}

// The entries that name their castle, which are the ones that a reference's number counts.
pub spec fn namings(entries: [Noted]) -> [Noted] {
  entries.filter(entry => entry.refers_to is none)
}

pub spec fn castle_of(entry: Noted, earlier: [Noted]) -> List<u8>? {
  number = entry.refers_to else return entry.castle
  namings(earlier).get(number)?.castle
}

// The plain replay of one node: the last entry for the castle that isn't dated after `until`.
pub spec fn in_force(entries: [Noted], castle: [u8], until: Int) -> Fact? {
  claim if result is some(fact) { fact.castle == castle and fact.day <= until }

  last = entries.last() else return none
  earlier = entries[..entries.size - 1]
  if last.day <= until and castle_of(last, earlier) == castle {
    Fact { day: last.day, castle, target: last.target }
  } else {
    in_force(earlier, castle, until)
  }
}

// The day of the castle's first entry after the one that's in force.
pub spec fn superseded_on(entries: [Noted], castle: [u8], until: Int) -> Int? {
  last = entries.last() else return none
  earlier = entries[..entries.size - 1]
  if castle_of(last, earlier) != castle { return superseded_on(earlier, castle, until) }
  if last.day <= until or in_force(earlier, castle, until) is none { return none }
  superseded_on(earlier, castle, until) else last.day
}

// What a writer promises: a reference is to its castle's latest naming, and isn't dated before it.
pub spec fn is_sound(entries: [Noted]) -> Bool {
  last = entries.last() else return true
  earlier = entries[..entries.size - 1]
  number = last.refers_to else return is_sound(earlier)
  named = namings(earlier)
  is_sound(earlier)
    and 0 <= number < named.size
    and named[number].day <= last.day
    and every later in number + 1..named.size { named[later].castle != named[number].castle }
}

// How far a search of a node has got. `number` is that of the naming behind `best`, and `next`
// is the day of the entry that supersedes it.
pub spec data Progress { named: Int = 0, best: Fact? = none, number: Int = 0, next: Int? = none }

pub spec fn search_step(
  so_far: Progress,
  entry: Noted,
  castle: [u8],
  until: Int,
  is_leaf: Bool,
) -> Progress {
  superseded = Progress { ..so_far, next: so_far.next else entry.day }
  if entry.refers_to is some(number) {
    best = so_far.best else return so_far
    if number != so_far.number { return so_far }
    if entry.day > until { return superseded }
    return Progress {
      ..so_far,
      best: Fact { day: entry.day, castle: best.castle, target: entry.target },
      next: none,
    }
  }

  is_better = if is_leaf {
    entry.castle == castle
  } else {
    not castle.less(entry.castle)
      and not (so_far.best is some(best) and entry.castle.less(best.castle))
  }

  if entry.day > until and is_better and so_far.best?.castle == entry.castle {
    return Progress { ..superseded, named: so_far.named + 1 }
  }

  if entry.day > until or not is_better { return Progress { ..so_far, named: so_far.named + 1 } }
  best = Fact { day: entry.day, castle: entry.castle, target: entry.target }
  Progress { named: so_far.named + 1, best, number: so_far.named }
}

pub spec fn searched(
  start: Progress,
  entries: [Noted],
  castle: [u8],
  until: Int,
  is_leaf: Bool,
) -> Progress {
  last = entries.last() else return start
  search_step(
    searched(start, entries[..entries.size - 1], castle, until, is_leaf),
    last,
    castle,
    until,
    is_leaf,
  )
}

// It makes no difference how a node's entries are divided into inscriptions.
pub proof fn search_goes_on(
  start: Progress,
  one: [Noted],
  other: [Noted],
  castle: [u8],
  until: Int,
  is_leaf: Bool,
) {
  claim searched(searched(start, one, castle, until, is_leaf), other, castle, until, is_leaf)
    == searched(start, one + other, castle, until, is_leaf)

  if other.size > 0 {
    search_goes_on(start, one, other[..other.size - 1], castle, until, is_leaf)
  }
}

// The search of a leaf finds what a plain replay does.
pub proof fn leaf_search_is_a_replay(entries: [Noted], castle: [u8], until: Int) {
  require is_sound(entries)
  claim searched(Progress {}, entries, castle, until, true).best == in_force(entries, castle, until)
  claim searched(Progress {}, entries, castle, until, true).next
    == superseded_on(entries, castle, until)

  leaf_search_keeps_up(entries, castle, until)
  leaf_search_looks_ahead(entries, castle, until)
}

// The search of a branch finds the pointer that's in force for the nearest castle at or before the
// one that's wanted, and the day that it's superseded.
pub proof fn branch_search_is_a_replay(entries: [Noted], castle: [u8], until: Int, other: [u8]) {
  require every entry in entries { entry.refers_to is none }

  spec found = searched(Progress {}, entries, castle, until, false).best
  claim if found is some(best) {
    not castle.less(best.castle) and in_force(entries, best.castle, until) == best
  }

  claim if in_force(entries, other, until) is not none and not castle.less(other) {
    found is some(best) and not best.castle.less(other)
  }

  claim searched(Progress {}, entries, castle, until, false).next
    == if found is some(best) { superseded_on(entries, best.castle, until) } else { none }

  if entries.size > 0 {
    branch_search_is_a_replay(entries[..entries.size - 1], castle, until, other)
  }
}

// Within a node, no ending is missed or made up. What's never superseded is in force on every later
// day, and otherwise something newer is in force on the day that's given.
pub proof fn ends_just_if_superseded(entries: [Noted], castle: [u8], until: Int, later: Int) {
  require until <= later

  spec (fact, end) = (in_force(entries, castle, until), superseded_on(entries, castle, until))
  claim if fact is not none and end is none { in_force(entries, castle, later) == fact }
  claim if end is some(ended) {
    in_force(entries, castle, ended) is some(newer) and newer.day > until
  }

  if entries.size > 0 {
    ends_just_if_superseded(entries[..entries.size - 1], castle, until, later)
  }
}

// The Day of a naming that's dated after the one that's asked about.
pub const not_yet = 0

// A fact for each naming, by number, brought up to `until` by the references to it.
pub spec fn brought_up(start: [Fact], entries: [Noted], until: Int) -> [Fact] {
  claim if until >= not_yet and (every fact in start { fact.day <= until }) {
    every fact in result { fact.day <= until }
  }

  last = entries.last() else return start
  bring_up(brought_up(start, entries[..entries.size - 1], until), last, until)
}

pub spec fn bring_up(facts: [Fact], entry: Noted, until: Int) -> [Fact] {
  number = entry.refers_to else {
    carved = if entry.day <= until { entry.day } else { not_yet }
    return facts + [Fact { day: carved, castle: entry.castle, target: entry.target }]
  }

  if entry.day > until or not 0 <= number < facts.size { return facts }
  facts.with_item_at(number, Fact {
    day: entry.day,
    castle: facts[number].castle,
    target: entry.target,
  })
}

// This fact has come about, and no later one supersedes it.
pub spec fn stands(facts: [Fact], number: Int) -> Bool {
  0 <= number < facts.size
    and facts[number].day != not_yet
    and every later in number + 1..facts.size {
      facts[later].day == not_yet or facts[later].castle != facts[number].castle
    }
}

// It makes no difference how a node's entries are divided into inscriptions.
pub proof fn bringing_up_goes_on(start: [Fact], one: [Noted], other: [Noted], until: Int) {
  claim brought_up(brought_up(start, one, until), other, until)
    == brought_up(start, one + other, until)

  if other.size > 0 {
    bringing_up_goes_on(start, one, other[..other.size - 1], until)
  }
}

// The facts that stand are just those that a plain replay has in force.
pub proof fn standing_is_a_replay(entries: [Noted], until: Int, castle: [u8]) {
  require is_sound(entries), every entry in entries { entry.day != not_yet }

  spec facts = brought_up([], entries, until)
  claim every number in 0..facts.size {
    if stands(facts, number) and facts[number].castle == castle {
      in_force(entries, castle, until) == facts[number]
    }
  }

  claim if in_force(entries, castle, until) is some(fact) {
    any number in 0..facts.size { stands(facts, number) and facts[number] == fact }
  }

  facts_keep_up(entries, castle, until)
  leaf_search_keeps_up(entries, castle, until)
}

// A castle's line in a listing of the realm.
pub spec fn listed(fact: Fact) -> [u8] {
  claim result.size == fact.castle.size + fact.target.size + 13 by {
    time.date_text_round_trip(day.date_of(fact.day), [])
  }

  fact.castle + "\t" + fact.target + "\t" + time.date_text(day.date_of(fact.day)) + "\n"
}

pub spec fn is_one_each(facts: [Fact]) -> Bool {
  every j in 0..facts.size {
    every i in 0..j { facts[i].castle != facts[j].castle }
  }
}

// The text of an entry that names its castle.
pub spec fn naming(fact: Fact) -> [u8] {
  day_marks(fact.day) + fact.castle + "\t" + fact.target + "\n"
}

// The text of one that refers to its castle by number.
pub spec fn reference(fact: Fact, number: u16) -> [u8] {
  day_marks(fact.day)
    + "\t"
    + [u8(128 + number % 128), u8(128 + number / 128 % 128)]
    + fact.target
    + "\n"
}

pub spec fn day_marks(carved: Int) -> [u8] {
  claim result.size == date_width

  if 0 <= carved < 1 << 32 { u32(carved).le_bytes() } else { [0, 0, 0, 0] }
}

// Only a branch has an entry with no castle.
pub spec fn can_be_carved(fact: Fact, is_leaf: Bool) -> Bool {
  0 <= fact.day < 1 << 32
    and day.is_day(u32(fact.day))
    and not (fact.castle.has('\t') or fact.castle.has('\n') or fact.target.has('\n'))
    and not (is_leaf and fact.castle.is_empty())
}

// An entry reads back as it was carved, and doesn't disturb those before it.
pub proof fn naming_reads_back(earlier: [u8], fact: Fact, is_leaf: Bool) {
  require earlier.size == 0 or earlier[earlier.size - 1] == '\n', can_be_carved(fact, is_leaf)

  spec found = Noted { day: fact.day, castle: fact.castle, target: fact.target, refers_to: none }
  claim entries_in(earlier + naming(fact), is_leaf) == entries_in(earlier, is_leaf) + [found]

  spec line = day_marks(fact.day) + fact.castle + "\t" + fact.target
  day_reads_back(u32(fact.day), fact.castle + "\t" + fact.target)
  one_more_line(earlier, line)
  prove line[date_width..].find_or_end('\t') == fact.castle.size
}

pub proof fn reference_reads_back(earlier: [u8], fact: Fact, number: u16) {
  require earlier.size == 0 or earlier[earlier.size - 1] == '\n',
    can_be_carved(fact, true),
    number < 1 << 14

  spec found = Noted { day: fact.day, castle: [], target: fact.target, refers_to: Int(number) }
  claim entries_in(earlier + reference(fact, number), true) == entries_in(earlier, true) + [found]

  spec digits = [u8(128 + number % 128), u8(128 + number / 128 % 128)]
  spec line = day_marks(fact.day) + "\t" + digits + fact.target
  day_reads_back(u32(fact.day), "\t" + digits + fact.target)
  one_more_line(earlier, line)
  prove marks.value_of(digits) == number
}

// The plain replay of one event, on a list that has a fact for each castle.
pub spec fn with_fact(facts: [Fact], fact: Fact) -> [Fact] {
  if facts.find_where(known => known.castle == fact.castle) is some(at) {
    facts.with_item_at(at, fact)
  } else {
    facts + [fact]
  }
}

pub spec fn with_facts(facts: [Fact], events: [Fact]) -> [Fact] {
  last = events.last() else return facts
  with_fact(with_facts(facts, events[..events.size - 1]), last)
}

pub spec fn is_held(facts: [Fact], castle: [u8]) -> Bool {
  any fact in facts { fact.castle == castle and fact.target.size > 0 }
}

// An event comes into force, and no other castle is affected.
pub proof fn affects_one_castle(facts: [Fact], event: Fact) {
  require is_one_each(facts)

  spec after = with_fact(facts, event)
  claim is_one_each(after) and after.has(event)
  claim every fact in facts { fact.castle == event.castle or after.has(fact) }
  claim every fact in after { fact == event or facts.has(fact) }
}
