// What a writer knows about each castle that it has met: who holds it, and which leaf it's in.
//
// With many castles, the time goes in waiting for memory. So each has one cell, the size of a cache
// line, which is found through a small hash table. Names that don't fit in a cell are kept aside.
import ./day { Day }
import ./lines { Prefix }
import ./marks { date_width }
import ./meaning { Fact }
import ./sheet { reference_width }

part proofs/castles

pub type CastleId = u32
pub type LeafId = u32

pub const no_castle: CastleId = u32.max_value()

// The leaf of a castle that nobody holds, once the leaf has forgotten it.
pub const no_leaf: LeafId = u32.max_value()

// The number of a castle whose next entry has to name it.
pub const unnamed: u16 = u16.max_value()

pub const short_name = 20
pub const short_holder = 32

pub data Cell {
  name: [u8; short_name],  // as much as fits, and then zeros
  since: Day = 0,
  leaf: LeafId = no_leaf,
  number: u16 = unnamed,  // that of the leaf's entry that names it, for references
  name_size: u8,
  holder_size: u8 = 0,  // 0 if nobody holds it
  holder: [u8; short_holder] = [0; short_holder],
}

pub inline fn Cell.is_held(self) -> Bool { @holder_size > 0 }

// The size of the castle's next entry.
pub inline fn Cell.entry_size(self, holder_size: Size) -> Int {
  if @number == unnamed {
    @named_size(holder_size)
  } else {
    date_width + 1 + reference_width + holder_size + 1
  }
}

pub inline fn Cell.named_size(self, holder_size: Size) -> Size {
  date_width + Int(@name_size) + 1 + holder_size + 1
}

// The start of a name, followed by zeros.
pub data Key { first: u64, second: u64, third: u64 }

pub spec fn Key.bytes(self) -> [u8] {
  claim result.size == 24

  @first.le_bytes() + @second.le_bytes() + @third.le_bytes()
}

pub inline fn key(text: [u8], at: Size, size: Size) -> Key {
  require at + 24 <= text.size
  claim if size <= 24 and at + size <= text.size { result.bytes()[..size] == text[at..at + size] }

  Key {
    first: lines.word(text, at, size, 0),
    second: lines.word(text, at, size, 1),
    third: lines.word(text, at, size, 2),
  }
}

// The hash depends on a secret, so that no choice of names can make the table slow.
type Hasher { secrets: [u64; 4] }

inline fn mix(one: u64, other: u64) -> u64 { (one *% other) ^ one.mul_high(other) }

inline fn Hasher.absorb(self, earlier: u64, part: Key) -> u64 {
  mix(
    mix(part.first ^ @secrets[0], part.second ^ @secrets[1] ^ earlier) ^ @secrets[2],
    part.third ^ @secrets[3],
  )
}

fn Hasher.of_name(self, name: [u8]) -> u32 {
  claim never panics
  claim terminates

  var hash: u64 = 0
  for part in name.chunks(24) {
    var block = [u8(0); 24]
    block[..part.size].copy_from(part)
    hash = @absorb(hash, key(block, 0, part.size))
  }

  u32.wrap(hash)
}

pub type Castles {
  pub readonly cells: List<Cell> = [],
  hasher: Hasher,
  // Open addressing, at most half full. A slot is 0 if it's empty. Otherwise the bits that the
  // table's size would mask hold a CastleId plus 1, and the rest are those of its name's hash.
  slots: List<u32> = List.filled(64, 0),
  long_names: Map<CastleId, List<u8>> = Map(),
  long_holders: Map<CastleId, List<u8>> = Map(),
  pub readonly facts: ProofOnly<List<Fact>> = proof_only([]),  // what the cells say, by id
  places: ProofOnly<List<Place>> = proof_only([]),             // where the slots have each id
}
  claim @facts.size == @cells.size and @places.size == @cells.size and @cells.size < 1 << 32
  claim every id, fact in @facts {
    has_name(@cells[id], @long_names.get(CastleId(id)), fact.castle)
      and has_holder(@cells[id], @long_holders.get(CastleId(id)), fact)
  }
  claim meaning.is_one_each(@facts)
  claim every id, fact in @facts { @places[id].hash == @hasher.of_name(fact.castle) }
  claim is_table(@slots, @places) and 2 * @cells.size <= @slots.size

pub fn Castles.new() -> Castles {
  claim result.facts.is_empty()

  random = Random.bytes(32)
  var secrets = [u64(0); 4]
  for i in 0..4 { secrets[i] = random.load_le64(8 * i) }
  Castles { hasher: Hasher { secrets } }
}

pub inline fn Castles.name(self, id: CastleId) -> [u8] {
  claim id < @facts.size and result == @facts[id].castle

  name_in(@cells, @long_names, id)
}

inline fn name_in(cells: [Cell], long_names: Map<CastleId, List<u8>>, id: CastleId) -> [u8] {
  size = cells[id].name_size
  if size <= short_name { return cells[id].name[..size] }
  long_names.get(id) else panic("a long name is kept aside")
}

pub inline fn Castles.holder(self, id: CastleId) -> [u8] {
  claim id < @facts.size and result == @facts[id].target

  size = @cells[id].holder_size
  if size <= short_holder { return @cells[id].holder[..size] }
  @long_holders.get(id) else panic("a long name is kept aside")
}

// An empty holder is a forfeit.
pub fn Castles.set_holder(edit self, id: CastleId, holder: [u8], since: Day) {
  claim @has_changed_hands(old self, id, holder, since)

  @facts = proof_only(with_holder(@facts, id, holder, since))
  edit cell = @cells[id]
  (cell.since, cell.holder_size) = (since, u8(holder.size))
  if holder.size <= short_holder {
    cell.holder[..holder.size].copy_from(holder)
  } else {
    @long_holders[id] = holder
  }
}

// The same, for a holder whose name is the first `size` bytes of a block.
pub inline fn Castles.set_short_holder(edit self, id: CastleId, block: [u8], size: u8, since: Day) {
  require block.size == short_holder
  proved require size <= short_holder
  claim @has_changed_hands(old self, id, block[..size], since)

  @facts = proof_only(with_holder(@facts, id, block[..size], since))
  edit cell = @cells[id]
  (cell.since, cell.holder_size) = (since, size)
  cell.holder.copy_from(block)
}

// Nothing has changed since `before`, apart from this castle's holder.
pub spec fn Castles.has_changed_hands(
  self,
  before: Castles,
  id: Int,
  holder: [u8],
  since: Int,
) -> Bool {
  0 <= id < before.facts.size
    and @facts == before.facts.with_item_at(id, Fact {
      day: since,
      castle: before.facts[id].castle,
      target: holder,
    })
    and every other, cell in before.cells {
      @cells.get(other) is some(now) and now.leaf == cell.leaf and now.number == cell.number
    }
}

pub inline fn Castles.set_leaf(edit self, id: CastleId, leaf: LeafId) { @cells[id].leaf = leaf }

pub inline fn Castles.set_number(edit self, id: CastleId, number: u16) {
  @cells[id].number = number
}

// The first castle with this hash that passes the test.
inline fn Castles.probe(self, hash: u32, is_wanted: fn(CastleId) -> Bool) -> CastleId? {
  claim if result is some(id) {
    is_wanted(id)
  } else {
    every id in 0..@places.size { @places[id].hash != hash or not is_wanted(CastleId(id)) }
  }

  mask = u32(@slots.size - 1)
  var at = hash & mask
  while @slots[at] != 0 {
    invariant at <= mask
    invariant every id in 0..@places.size {
      if @places[id].hash == hash and is_wanted(CastleId(id)) {
        at == @places[id].slot or is_passed(hash & mask, @places[id].slot, at)
      }
    }

    proof next_slot(at, mask)
    prove every id in 0..@places.size {
      if @places[id].hash == hash and at == @places[id].slot {
        @slots[at] != 0 and (@slots[at] ^ hash) & ~mask == 0 and @slots[at] & mask == id + 1
      }
    } by {
      slot_reads_back(hash, mask, u32(id + 1))
    }

    if (@slots[at] ^ hash) & ~mask == 0 and is_wanted((@slots[at] & mask) - 1) {
      return (@slots[at] & mask) - 1
    }

    at = (at + 1) & mask
  }

  none
}

pub fn Castles.find(self, name: [u8]) -> CastleId? {
  claim if result is some(id) {
    id < @facts.size and @facts[id].castle == name
  } else {
    every fact in @facts { fact.castle != name }
  }

  @probe(@hasher.of_name(name), id => @name(id) == name)
}

// A lookup can be made in three stages, for many castles at a time, so that the waits for memory
// overlap. These are for short names. The first stage returns the name's hash.
pub inline fn Castles.start_lookup(self, name: Key) -> u32 {
  hash = u32.wrap(@hasher.absorb(0, name))
  @slots.prefetch(hash & u32(@slots.size - 1))
  hash
}

pub inline fn Castles.guess(self, hash: u32) -> CastleId {
  id = @probe(hash, _ => true) else return no_castle
  @cells.prefetch(id)
  id
}

pub inline fn Cell.is_named(self, name: Key, size: u8) -> Bool {
  claim if result { @name_size == size and @name == name.bytes()[..short_name] }

  (@name.load_le64(0) == name.first)
    & (@name.load_le64(8) == name.second)
    & (u64(@name.load_le32(16)) == name.third)
    & (@name_size == size)
}

// Adds a castle that isn't there yet. Nobody holds it, and it's in no leaf.
pub fn Castles.add(edit self, name: [u8]) -> CastleId {
  proved require every fact in @facts { fact.castle != name }
  claim result == old @facts.size
    and @facts == old @facts + [Fact { day: 0, castle: name, target: [] }]
  claim @cells[..result] == old @cells
    and @cells[result].leaf == no_leaf
    and @cells[result].number == unnamed

  id = CastleId(@cells.size)
  var cell = Cell { name: [0; short_name], name_size: u8(name.size) }
  start = name.first_items(short_name)
  cell.name[..start.size].copy_from(start)

  // A collision costs a mispredicted branch, so while the table is small it's kept nearly empty.
  if (if @slots.size < 1 << 16 { 8 } else { 2 }) * (@cells.size + 1) > @slots.size { @grow() }

  hash = @hasher.of_name(name)
  slot = index(edit @slots, hash, id, @places)
  @cells.push(cell)
  if name.size > short_name { @long_names[id] = name }
  @facts = proof_only(@facts + [Fact { day: 0, castle: name, target: [] }])
  @places = proof_only(@places + [Place { hash, slot }])
  id
}

// Doubles the table.
fn Castles.grow(edit self) {
  require @slots.size <= 1 << 31
  claim @slots.size == 2 * old @slots.size and @facts == old @facts and @cells == old @cells

  size = 2 * @slots.size
  proof doubles(u32(@slots.size - 1))
  @slots = []  // Free the old table before the new one is made.
  var slots = List.filled(size, u32(0)), places: ProofOnly<List<Place>> = proof_only([])
  for id in 0..@cells.size {
    invariant slots.size == size and places.size == id and is_table(slots, places)
    invariant every done in 0..id { places[done].hash == @places[done].hash }

    hash = @hasher.of_name(name_in(@cells, @long_names, CastleId(id)))
    slot = index(edit slots, hash, CastleId(id), places)
    places = proof_only(places + [Place { hash, slot }])
  }

  (@slots, @places) = (slots, places)
}

// Puts the next id in the table, and returns its slot.
fn index(edit slots: [u32], hash: u32, id: CastleId, places: ProofOnly<List<Place>>) -> u32 {
  proved require is_table(slots, places) and id == places.size and id + 1 < slots.size
  claim is_table(slots, places + [Place { hash, slot: result }])

  mask = u32(slots.size - 1)
  var at = hash & mask
  spec var has_gone_round = false
  while slots[at] != 0 {
    invariant every slot in 0..slots.size {
      if has_gone_round or is_passed(hash & mask, at, slot) { slots[slot] != 0 }
    }

    proof next_slot(at, mask)
    at = (at + 1) & mask
    spec has_gone_round = has_gone_round or at == hash & mask
  }

  slots[at] = (hash & ~mask) | (id + 1)
  at
}

pub inline fn Castles.prefix(self, id: CastleId) -> Prefix {
  claim id < @facts.size and result.is_of(@facts[id].castle)

  Prefix { high: @cells[id].name.load_be64(0), low: @cells[id].name.load_be64(8) }
}

pub spec fn Castles.name_of(self, id: CastleId) -> [u8] {
  if id < @facts.size { @facts[id].castle } else { [] }
}

pub spec fn Castles.is_in_order(self, ids: [CastleId]) -> Bool {
  every j in 0..ids.size {
    every i in 0..j { not @name_of(ids[j]).less(@name_of(ids[i])) }
  }
}

// Sorts castles by name, given that the first `sorted` of them are in order already.
pub fn Castles.sort(self, edit ids: List<CastleId>, sorted: Size) {
  claim is_permutation(ids, old ids)
  claim if @is_in_order((old ids)[..sorted]) { @is_in_order(ids) }

  spec given = ids
  var newcomers = ids[sorted..].map(id => (@prefix(id), id))
  spec unsorted = newcomers
  prove every pair in unsorted { @is_pair(pair) }
  prove every a in unsorted {
    every b in unsorted { @is_before(a, b) == @name_of(a.1).less(@name_of(b.1)) }
  }

  prove is_strict_weak_order(unsorted, (one, other) => @is_before(one, other))
  newcomers.sort_with((one, other) => @is_before(one, other))
  spec added = newcomers.map(pair => pair.1)
  prove every pair in newcomers { @is_pair(pair) }
  prove @is_in_order(added)
  prove unsorted.map(pair => pair.1) == given[sorted..]
  prove is_permutation(added, given[sorted..])
  prove is_permutation(given[..sorted] + added, given)

  // Merge from the back, into the room that the newcomers took.
  var old_count = sorted
  for before, newcomer in reverse newcomers {
    invariant @is_merging(ids, given, sorted, old_count, added, before)

    while old_count > 0
        and @is_before(newcomer, (@prefix(ids[old_count - 1]), ids[old_count - 1])) {
      invariant @is_merging(ids, given, sorted, old_count, added, before + 1)

      proof @moves_old(ids, given, sorted, old_count, added, before + 1)
      ids[old_count + before] = ids[old_count - 1]
      old_count -= 1
    }

    proof @moves_new(ids, given, sorted, old_count, added, before + 1)
    ids[old_count + before] = newcomer.1
  }

  proof @merge_ends(ids, given, sorted, old_count, added)
}

inline fn Castles.is_before(self, one: (Prefix, CastleId), other: (Prefix, CastleId)) -> Bool {
  claim if @is_pair(one) and @is_pair(other) { result == @name_of(one.1).less(@name_of(other.1)) }

  proof if @is_pair(one) and @is_pair(other) {
    lines.prefixes_sort(one.0, @name_of(one.1), other.0, @name_of(other.1))
  }

  if one.0 != other.0 { one.0.is_before(other.0) } else { @name(one.1).less(@name(other.1)) }
}

pub spec fn Castles.entry(self, id: Int) -> [u8] {
  if not 0 <= id < @facts.size { return [] }
  number = @cells[id].number
  if number == unnamed { meaning.naming(@facts[id]) } else { meaning.reference(@facts[id], number) }
}

// Appends the entry that says who holds the castle, or that it was forfeited.
pub inline fn Castles.write_entry(self, id: CastleId, edit entries: List<u8>) {
  claim id < @facts.size and entries == old entries + @entry(id)
  claim entries.size == old entries.size + @cells[id].entry_size(@cells[id].holder_size)

  cell = @cells[id]
  if cell.name_size > short_name or cell.holder_size > short_holder {
    return @write_long_entry(id, edit entries)
  }

  start = entries.size
  entries.grow_by(64, 0)
  edit out = entries[start..start + 64]
  out.store_le32(0, cell.since)
  var holder_at = date_width + 1 + reference_width
  if cell.number == unnamed {
    out[date_width..date_width + short_name].copy_from(cell.name)
    out[date_width + Int(cell.name_size)] = '\t'
    holder_at = date_width + Int(cell.name_size) + 1
  } else {
    out[date_width] = '\t'
    out[date_width + 1] = marks.digit(cell.number)
    out[date_width + 2] = marks.digit(cell.number >> 7)
  }

  end = holder_at + cell.holder_size
  out[holder_at..holder_at + short_holder].copy_from(cell.holder)
  out[end] = '\n'
  entries.truncate(start + end + 1)
}

fn Castles.write_long_entry(self, id: CastleId, edit entries: List<u8>) {
  claim id < @facts.size and entries == old entries + @entry(id)

  number = @cells[id].number
  entries.put_le32(@cells[id].since)
  if number == unnamed { entries.extend(@name(id)) }
  entries.push('\t')
  if number != unnamed {
    entries.extend([marks.digit(number), marks.digit(number >> 7)])
  }

  entries.extend(@holder(id))
  entries.push('\n')
}
