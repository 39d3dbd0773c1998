part of castles

spec fn has_name(cell: Cell, aside: List<u8>?, name: [u8]) -> Bool {
  cell.name_size == name.size
    and (every at in 0..short_name { cell.name[at] == lines.byte_or_zero(name, at) })
    and (name.size <= short_name or aside == name)
}

spec fn has_holder(cell: Cell, aside: List<u8>?, fact: Fact) -> Bool {
  cell.since == fact.day
    and cell.holder_size == fact.target.size
    and if cell.holder_size <= short_holder {
      cell.holder[..cell.holder_size] == fact.target
    } else {
      aside == fact.target
    }
}

spec fn with_holder(facts: [Fact], id: Int, holder: [u8], since: Int) -> [Fact] {
  if not 0 <= id < facts.size { return facts }
  facts.with_item_at(id, Fact { day: since, castle: facts[id].castle, target: holder })
}

data Place { hash: u32, slot: u32 }

// A probe that starts at `home` passes this slot before it comes to `end`.
spec fn is_passed(home: Int, end: Int, slot: Int) -> Bool {
  if home <= end { home <= slot < end } else { slot >= home or slot < end }
}

// Each id is in its slot, and there's no empty one on the way there.
spec fn is_table(slots: [u32], places: [Place]) -> Bool {
  if not 1 <= slots.size <= 1 << 32 or places.size >= slots.size { return false }
  mask = u32(slots.size - 1)
  mask & (mask +% 1) == 0 and every id, place in places {
    place.slot < slots.size
      and slots[place.slot] != 0
      and slots[place.slot] == (place.hash & ~mask) | u32(id + 1)
      and every slot in 0..slots.size {
        if is_passed(place.hash & mask, place.slot, slot) { slots[slot] != 0 }
      }
  }
}

proof fn next_slot(at: u32, mask: u32) {
  require mask & (mask +% 1) == 0, at <= mask
  claim (at +% 1) & mask == if at == mask { 0 } else { at + 1 } by bits
}

proof fn doubles(mask: u32) {
  require mask & (mask +% 1) == 0, mask < 1 << 31
  claim u32(2 * mask + 1) & (u32(2 * mask + 1) +% 1) == 0 by bits
}

proof fn slot_reads_back(hash: u32, mask: u32, entry: u32) {
  require mask & (mask +% 1) == 0, 1 <= entry <= mask

  spec slot = (hash & ~mask) | entry
  claim slot != 0 and (slot ^ hash) & ~mask == 0 and slot & mask == entry by bits
}

spec fn Castles.is_pair(self, pair: (Prefix, CastleId)) -> Bool {
  pair.1 < @facts.size and pair.0.is_of(@name_of(pair.1))
}

// The first `kept` of the ids that were in order, and the first `left` of the added ones, are still
// to be merged. All the others are at the back, in order, and come after those.
spec fn Castles.is_merging(
  self,
  ids: [CastleId],
  given: [CastleId],
  sorted: Int,
  kept: Int,
  added: [CastleId],
  left: Int,
) -> Bool {
  0 <= kept <= sorted
    and 0 <= left <= added.size
    and ids.size == given.size == sorted + added.size
    and ids[..kept] == given[..kept]
    and is_permutation(given[..kept] + added[..left] + ids[kept + left..], given)
    and (not @is_in_order(given[..sorted])
      or (@is_in_order(ids[kept + left..]) and every id in ids[kept + left..] {
        (kept == 0 or not @name_of(id).less(@name_of(given[kept - 1])))
          and (left == 0 or not @name_of(id).less(@name_of(added[left - 1])))
      }))
}

proof fn Castles.moves_old(
  self,
  ids: [CastleId],
  given: [CastleId],
  sorted: Int,
  kept: Int,
  added: [CastleId],
  left: Int,
) {
  require @is_merging(ids, given, sorted, kept, added, left), kept > 0, left > 0
  require @name_of(added[left - 1]).less(@name_of(ids[kept - 1]))

  spec next = ids.with_item_at(kept + left - 1, ids[kept - 1])
  claim @is_merging(next, given, sorted, kept - 1, added, left)

  prove next[kept + left - 1..] == [given[kept - 1]] + ids[kept + left..]
  prove is_permutation(
    given[..kept - 1] + added[..left] + next[kept + left - 1..],
    given[..kept] + added[..left] + ids[kept + left..],
  )
}

proof fn Castles.moves_new(
  self,
  ids: [CastleId],
  given: [CastleId],
  sorted: Int,
  kept: Int,
  added: [CastleId],
  left: Int,
) {
  require @is_merging(ids, given, sorted, kept, added, left), @is_in_order(added), left > 0
  require kept == 0 or not @name_of(added[left - 1]).less(@name_of(ids[kept - 1]))

  spec next = ids.with_item_at(kept + left - 1, added[left - 1])
  claim @is_merging(next, given, sorted, kept, added, left - 1)

  prove given[..kept] + added[..left - 1] + next[kept + left - 1..]
    == given[..kept] + added[..left] + ids[kept + left..]
}

proof fn Castles.merge_ends(
  self,
  ids: [CastleId],
  given: [CastleId],
  sorted: Int,
  kept: Int,
  added: [CastleId],
) {
  require @is_merging(ids, given, sorted, kept, added, 0)
  claim is_permutation(ids, given)
  claim if @is_in_order(given[..sorted]) { @is_in_order(ids) }
}
