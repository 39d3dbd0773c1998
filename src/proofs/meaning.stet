part of meaning

pub proof fn one_more_line(text: [u8], line: [u8]) {
  require text.size == 0 or text[text.size - 1] == '\n', not line.has('\n')
  claim lines_of(text + line + "\n") == lines_of(text) + [line]
}

proof fn leaf_search_keeps_up(entries: [Noted], castle: [u8], until: Int) {
  require is_sound(entries)
  decreases entries.size

  spec (found, named) = (searched(Progress {}, entries, castle, until, true), namings(entries))
  claim found.best == in_force(entries, castle, until) and found.named == named.size
  claim found.best is none
    or (0 <= found.number < named.size and named[found.number].castle == castle)
  claim every later in 0..named.size {
    if named[later].castle == castle and named[later].day <= until {
      found.best is not none and later <= found.number
    }
  }

  if entries.size > 0 {
    leaf_search_keeps_up(entries[..entries.size - 1], castle, until)
  }
}

proof fn leaf_search_looks_ahead(entries: [Noted], castle: [u8], until: Int) {
  require is_sound(entries)
  decreases entries.size

  spec (found, named) = (searched(Progress {}, entries, castle, until, true), namings(entries))
  claim found.next == superseded_on(entries, castle, until)
  claim if found.best is none { found.next is none }

  // So the search needn't follow the references to a later naming.
  claim every later in 0..named.size {
    if found.best is not none and later > found.number and named[later].castle == castle {
      found.next is not none
    }
  }

  if entries.size > 0 {
    leaf_search_looks_ahead(entries[..entries.size - 1], castle, until)
    leaf_search_keeps_up(entries[..entries.size - 1], castle, until)
  }
}

proof fn facts_keep_up(entries: [Noted], castle: [u8], until: Int) {
  require is_sound(entries), every entry in entries { entry.day != not_yet }
  decreases entries.size

  spec (facts, named) = (brought_up([], entries, until), namings(entries))
  spec found = searched(Progress {}, entries, castle, until, true)
  claim facts.size == named.size
  claim every number in 0..facts.size {
    facts[number].castle == named[number].castle
      and (facts[number].day != not_yet) == (named[number].day <= until)
  }

  claim if found.best is some(best) { facts.get(found.number) == best and best.day != not_yet }

  if entries.size > 0 {
    facts_keep_up(entries[..entries.size - 1], castle, until)
    leaf_search_keeps_up(entries[..entries.size - 1], castle, until)
  }
}

proof fn day_reads_back(carved: u32, rest: [u8]) {
  require day.is_day(carved)
  claim (day_marks(carved) + rest).load_le32(0) == carved and not day_marks(carved).has('\n')
}

pub proof fn replaces_its_castle(facts: [Fact], at: Int, fact: Fact) {
  require is_one_each(facts), 0 <= at < facts.size, facts[at].castle == fact.castle
  claim with_fact(facts, fact) == facts.with_item_at(at, fact)
}
