// The leaves that a writer has read or cut, and the castles in them. Nearly all of a load's work is
// here, so entries are only ever bytes, and what's current is in the table of castles.
import ./castles { CastleId, Castles, LeafId, no_castle, no_leaf, short_holder, unnamed }
import ./day { Day }
import ./draft { Draft }
import ./entry { Carved }
import ./event
import ./marks
import ./meaning { Fact }
import ./node { leaf_level }
import ./quick
import ./register { Register }
import ./sheet { Malformed, Sheet }
import ./stone { TabletNumber }

part proofs/leaves

pub type Leaf {
  pub draft: Draft,
  members: List<CastleId> = [],  // every castle that's held, and some that have been forfeited
  sorted: Size = 0,              // how many of the first members are in order
  named: Size = 0,               // how many of its entries name their castle
}

// Drafts the entry for what's now in the castle's cell.
inline fn Leaf.add_entry(edit self, edit known: Castles, id: CastleId) {
  claim known.facts == old known.facts
    and @draft.entries == old @draft.entries + (old known).entry(id)
  claim @members == old @members
    and @draft.space == old @draft.space
    and known.cells.size == old known.cells.size
  claim every other, cell in old known.cells {
    known.cells[other].leaf == cell.leaf and known.cells[other].is_held() == cell.is_held()
  }

  known.write_entry(id, edit @draft.entries)
  if known.cells[id].number == unnamed and @draft.space.layout.has_references {
    known.set_number(id, u16(@named))
    @named += 1
  }
}

pub type Leaves {
  castles: Castles,
  pub open: List<Leaf> = [],
  pub changed: List<LeafId> = [],  // the open leaves that have something to carve, maybe repeated
  pub retired: List<Draft> = [],   // what's still to be carved on the leaves that have been retired
  ids: Map<TabletNumber, LeafId> = Map(),
}

// Who holds each castle that the writer has met.
pub spec fn Leaves.facts(self) -> [Fact] { @castles.facts }

// A castle that's held is in a leaf, and a castle that's in a leaf is one of its members.
pub spec fn Leaves.is_placed(self, id: CastleId) -> Bool {
  cell = @castles.cells.get(id) else return true
  if cell.leaf == no_leaf {
    not cell.is_held()
  } else {
    @open.get(cell.leaf) is some(leaf) and leaf.members.has(id)
  }
}

// Each method keeps this true. It isn't the type's claim, since `retire` breaks it along the way.
pub spec fn Leaves.are_all_placed(self) -> Bool {
  @open.size < no_leaf and every id in 0..@castles.cells.size { @is_placed(CastleId(id)) }
}

pub fn Leaves.new() -> Leaves {
  claim result.are_all_placed() and result.facts().is_empty()

  Leaves { castles: Castles() }
}

// Notes who holds the castle, and adds it to the table if it's new.
fn note(edit known: Castles, castle: [u8], holder: [u8], since: Day) -> CastleId {
  spec fact = Fact { day: since, castle, target: holder }
  claim known.facts == meaning.with_fact(old known.facts, fact) and known.facts.get(result) == fact
  claim known.cells.size == max(old known.cells.size, result + 1) and result <= old known.cells.size
  claim known.cells[result].leaf == ((old known.cells).get(result)?.leaf else no_leaf)
  claim every id, cell in old known.cells {
    id == result
      or (known.cells[id].leaf == cell.leaf and known.cells[id].is_held() == cell.is_held())
  }

  id = known.find(castle) else known.add(castle)
  known.set_holder(id, holder, since)
  id
}

pub fn Leaves.on_tablet(self, number: TabletNumber) -> LeafId? { @ids.get(number) }

// Opens a leaf whose entries are on the sheet.
pub fn Leaves.add_from_sheet(edit self, take draft: Draft, sheet: Sheet) {
  claim if succeeds {
    @facts() == meaning.with_facts(old @facts(), sheet.facts_in(sheet.current()))
  }

  claim if succeeds and old @are_all_placed() { @are_all_placed() }

  has_references = draft.space.layout.has_references
  leaf = @add(draft)
  var members = List<CastleId>()
  current = sheet.current()
  for place, row in current {
    invariant @facts() == meaning.with_facts(old @facts(), sheet.facts_in(current)[..place])

    invariant if old @are_all_placed() {
      every id in 0..@castles.cells.size {
        @is_placed(CastleId(id)) or (@castles.cells[id].leaf == leaf and members.has(CastleId(id)))
      }
    }

    prove sheet.facts_in(current)[..place + 1][..place] == sheet.facts_in(current)[..place]
    if max(row.castle.size(), row.target.size()) > event.max_name_bytes { fail Malformed {} }
    id = note(edit @castles, sheet.bytes(row.castle), sheet.bytes(row.target), row.day)
    @castles.set_leaf(id, leaf)
    if has_references { @castles.set_number(id, row.number) }
    members.push(id)
  }

  edit added = @open[leaf]
  (added.named, added.sorted, added.members) = (sheet.named(), members.size, members)
}

// Opens a leaf with no castles. Its draft may be empty, and is carved all the same.
pub fn Leaves.add(edit self, take draft: Draft) -> ignorable LeafId {
  require @open.size + 1 < no_leaf
  claim identical(@castles, old @castles)
    and result == old @open.size
    and @open == old @open + [Leaf { draft: old draft }]
  claim if old @are_all_placed() { @are_all_placed() }

  leaf = LeafId(@open.size)
  @ids[draft.space.tablet] = leaf
  @open.push(Leaf { draft })
  @changed.push(leaf)
  leaf
}

// Moves a leaf to the draft's tablet, and returns its old draft.
pub fn Leaves.move(edit self, leaf: LeafId, take draft: Draft) -> Draft {
  claim identical(@castles, old @castles) and leaf < @open.size == old @open.size
  claim every id, was in old @open { @open[id].members == was.members }
  claim if old @are_all_placed() { @are_all_placed() }

  _ = @ids.swap_remove(@open[leaf].draft.space.tablet)
  @ids[draft.space.tablet] = leaf
  @changed.push(leaf)
  replace(edit @open[leaf].draft, draft)
}

// The castle's leaf has to be open.
pub fn Leaves.is_held(self, castle: [u8]) -> Bool {
  claim result == meaning.is_held(@facts(), castle)

  @castles.find(castle) is some(id) and @castles.cells[id].is_held()
}

// Whether the leaf has room for the castle's next entry.
pub fn Leaves.has_room_for(self, leaf: LeafId, castle: [u8], holder: [u8]) -> Bool {
  draft = @open[leaf].draft
  if draft.has_room_for(entry.longest_size) { return true }  // This usually saves the search.

  draft.has_room_for(
    if @castles.find(castle) is some(id) {
      @castles.cells[id].entry_size(holder.size)
    } else {
      marks.date_width + castle.size + 1 + holder.size + 1
    }
  )
}

pub spec fn Leaves.drafts(self) -> [List<u8>] { @open.map(leaf => leaf.draft.entries[..]) }

pub spec fn is_entry_for(text: [u8], fact: Fact) -> Bool {
  text == meaning.naming(fact) or any number: u16 { text == meaning.reference(fact, number) }
}

// One leaf has gained an entry for this fact, and the others have gained nothing.
pub spec fn has_drafted(before: [List<u8>], after: [List<u8>], leaf: Int, fact: Fact) -> Bool {
  0 <= leaf < before.size == after.size
    and after == before.with_item_at(leaf, after[leaf])
    and before[leaf].is_prefix_of(after[leaf])
    and is_entry_for(after[leaf][before[leaf].size..], fact)
}

// Records a grant, or with no holder a forfeit. Returns false if its entry doesn't fit, and then
// the leaf has to be retired.
pub fn Leaves.record(edit self, leaf: LeafId, castle: [u8], holder: [u8], event_day: Day) -> Bool {
  spec fact = Fact { day: event_day, castle, target: holder }
  claim @facts() == meaning.with_fact(old @facts(), fact)
  claim if result {
    has_drafted(old @drafts(), @drafts(), leaf, fact)
  } else {
    @drafts() == old @drafts()
  }

  claim if old @are_all_placed() { @are_all_placed() }

  id = note(edit @castles, castle, holder, event_day)
  edit here = @open[leaf]
  if @castles.cells[id].leaf != leaf { here.members.push(id) }
  @castles.set_leaf(id, leaf)

  if not here.draft.has_room_for(@castles.cells[id].entry_size(holder.size)) { return false }
  if here.draft.entries.is_empty() { @changed.push(leaf) }
  here.add_entry(edit @castles, id)
  true
}

// Hashes each line's castle, and starts to look it up.
pub fn Leaves.look_ahead(self, edit lines: [quick.Line]) {
  for edit line in lines { line.hash = @castles.start_lookup(line.castle) }
}

// How many lines ahead a castle's cell is fetched.
const lead = 16

// Does what `record` would for each line, until one needs more: it isn't allowed, its castle isn't
// in an open leaf, or the leaf is full. Returns how many it recorded.
pub simd fn Leaves.record_run(edit self, text: [u8], lines: [quick.Line], last_day: Day) -> Size {
  spec events = lines.map(line => line.fact(text))
  claim result <= lines.size and @facts() == meaning.with_facts(old @facts(), events[..result])

  // It never takes a line that wasn't parsed, an event out of order, or a forfeit of what isn't
  // held.
  claim every index in 0..result {
    lines[index].castle_size > 0 and is_allowed(old @facts(), last_day, events, index)
  }

  claim if old @are_all_placed() { @are_all_placed() }

  var latest_day = last_day, likely_ids = [no_castle; lead]
  for index, line in lines.first_items(lead) { likely_ids[index] = @castles.guess(line.hash) }
  for index, line in lines {
    invariant latest_day == if index == 0 { last_day } else { lines[index - 1].day }
    invariant @facts() == meaning.with_facts(old @facts(), events[..index])
    invariant every done in 0..index {
      lines[done].castle_size > 0 and is_allowed(old @facts(), last_day, events, done)
    }

    invariant if old @are_all_placed() { @are_all_placed() }

    id = likely_ids[index % lead]
    if lines.get(index + lead) is some(later) {
      likely_ids[index % lead] = @castles.guess(later.hash)
    }

    prove events[..index + 1][..index] == events[..index] and events[index] == line.fact(text)
    if not @record_line(text, line, id, latest_day) { return index }
    latest_day = line.day
  }

  lines.size
}

pub spec fn is_allowed(facts: [Fact], last_day: Int, events: [Fact], index: Int) -> Bool {
  0 <= index < events.size
    and events[index].day >= (if index == 0 { last_day } else { events[index - 1].day })
    and (events[index].target.size > 0
      or meaning.is_held(meaning.with_facts(facts, events[..index]), events[index].castle))
}

// `id` is only a guess. Returns false if it has changed nothing.
inline fn Leaves.record_line(
  edit self,
  text: [u8],
  line: quick.Line,
  id: CastleId,
  last_day: Day,
) -> Bool {
  spec fact = line.fact(text)
  claim if result {
    @facts() == meaning.with_fact(old @facts(), fact)
      and has_drafted(old @drafts(), @drafts(), @castles.cells[id].leaf, fact)
      and line.castle_size > 0
      and fact.day >= last_day
      and (fact.target.size > 0 or meaning.is_held(old @facts(), fact.castle))
  } else {
    identical(self, old self)
  }

  claim if old @are_all_placed() { @are_all_placed() }

  cell = @castles.cells.get(id) else return false
  may_happen = (line.day >= last_day) & ((line.holder_size | cell.holder_size) != 0)
  if line.castle_size == 0 or not cell.is_named(line.castle, line.castle_size) { return false }
  if not may_happen or cell.leaf == no_leaf { return false }

  edit here = @open[cell.leaf]
  if not here.draft.has_room_for(cell.entry_size(line.holder_size)) { return false }

  if here.draft.entries.is_empty() { @changed.push(cell.leaf) }

  prove @castles.facts[id].castle == fact.castle
  proof meaning.replaces_its_castle(@castles.facts, id, fact)
  holder = text[line.holder_at..Int(line.holder_at) + short_holder]
  @castles.set_short_holder(id, holder, line.holder_size, line.day)
  prove @castles.facts[id] == fact
  here.add_entry(edit @castles, id)
  true
}

// A fresh leaf, and its first castle if it isn't the first of the copies.
pub data Successor { tablet: TabletNumber, low: Text? }

// An entry for each of these castles that's held.
pub spec fn copy_of(facts: [Fact], members: [CastleId]) -> [u8] {
  members.flat_map(id => if facts.get(id) is some(fact) and fact.target.size > 0 {
    meaning.naming(fact)
  } else {
    []
  })
}

// The castle is in the leaf that was retired, or in one from `first_new` on, and that leaf's draft
// has the holders of all its members and nothing else.
pub spec fn Leaves.is_in_a_copy(self, id: CastleId, retired: Int, first_new: Int) -> Bool {
  cell = @castles.cells.get(id) else return false
  leaf = @open.get(cell.leaf) else return false
  cell.is_held()
    and (cell.leaf == retired or cell.leaf >= first_new)
    and leaf.members.has(id)
    and leaf.draft.entries == copy_of(@facts(), leaf.members)
}

// Copies the leaf's current entries to fresh stone, and divides them if there are many.
pub fn Leaves.retire(edit self, leaf: LeafId, edit register: Register) -> List<Successor> {
  claim @facts() == old @facts()
  claim if old @are_all_placed() { @are_all_placed() }

  // Each castle that was in the leaf and is held is in one of the copies.
  claim if old @are_all_placed() {
    every id, was in old @castles.cells {
      if was.leaf == leaf and was.is_held() { @is_in_a_copy(CastleId(id), leaf, old @open.size) }
    }
  }

  var members = @open[leaf].members.take()
  @castles.sort(edit members, @open[leaf].sorted)

  first = register.cut_tablet()
  @retired.push(@move(leaf, Draft(leaf_level, first)))
  var copies: List<Successor> = [Successor { tablet: first.tablet, low: none }]
  @fill(leaf, members)
  copy_limit = @open[leaf].draft.copy_limit()
  if @open[leaf].draft.entries.size <= copy_limit { return copies }

  members = @open[leaf].members.take()
  shares = entry.divide(@held_among(members), copy_limit)
  var start = 0
  for number, share in shares {
    invariant number < shares.size or start == members.size
    invariant number > 0 or @open[leaf].members.is_empty()
    invariant if old @are_all_placed() {
      @open.size < no_leaf and every id in 0..@castles.cells.size {
        @is_placed(CastleId(id)) or members[start..].has(CastleId(id))
      }
    }

    invariant if old @are_all_placed() {
      every id, was in old @castles.cells {
        if was.leaf == leaf and was.is_held() {
          members[start..].has(CastleId(id))
            or (number > 0 and @is_in_a_copy(CastleId(id), leaf, old @open.size))
        }
      }
    }

    end = if shares.get(number + 1) is some(next) { next[0].place } else { members.size }
    var copy_id = leaf
    if number > 0 {
      space = register.cut_tablet()
      copy_id = @add(Draft(leaf_level, space))
      low = @castles.name(members[share[0].place]).utf8() else panic("names are checked")
      copies.push(Successor { tablet: space.tablet, low })
    }

    @fill(copy_id, copy members[start..end])
    start = end
  }

  copies
}

// A castle that's held, by its place among a leaf's members.
data Held { place: Size, size: Size }

Held is Carved {
  fn carved_size(self) -> Size { @size }
}

fn Leaves.held_among(self, members: [CastleId]) -> List<Held> {
  var held = List<Held>()
  for place, id in members {
    cell = @castles.cells[id]
    if cell.is_held() {
      held.push(Held { place, size: cell.named_size(cell.holder_size) })
    }
  }

  held
}

// Gives a fresh leaf these members, which are in order, and drafts an entry for each that's held.
simd fn Leaves.fill(edit self, leaf: LeafId, take members: List<CastleId>) {
  claim @facts() == old @facts() and leaf < @open.size == old @open.size
  claim every other, was in old @open { other == leaf or @open[other] == was }
  claim @open[leaf].draft.entries == copy_of(@facts(), @open[leaf].members)
  claim every id, was in old @castles.cells {
    cell = @castles.cells[id]
    cell.is_held() == was.is_held()
      and if (old members).has(CastleId(id)) {
        (cell.leaf == leaf and @open[leaf].members.has(CastleId(id)))
          or (cell.leaf == no_leaf and not cell.is_held())
      } else {
        cell.leaf == was.leaf
      }
  }

  spec (facts, cells) = (@facts(), @castles.cells)
  edit here = @open[leaf]
  here.draft.entries.clear()
  here.named = 0
  var held = 0
  for place, id in members {
    invariant @castles.facts == facts and here.draft.entries == copy_of(facts, members[..place])
    invariant every done in members[..place] { done < cells.size }
    invariant every other, was in cells {
      @castles.cells[other].leaf
        == if members[..place].has(CastleId(other)) { leaf } else { was.leaf }
    }

    prove members[..place + 1] == members[..place] + [id]
    if members.get(place + 16) is some(later) { @castles.cells.prefetch(later) }
    @castles.set_leaf(id, leaf)
    @castles.set_number(id, unnamed)
    if @castles.cells[id].is_held() {
      here.add_entry(edit @castles, id)
      held += 1
    }
  }

  // A forfeited castle keeps its place, to save sorting it in again if it's granted. But there
  // mustn't be so many that passing over them takes longer than copying the others.
  if members.size > 2 * held + 16 {
    for place, id in members {
      invariant @castles.facts == facts
      invariant every other, was in cells {
        @castles.cells[other].leaf
          == if members[..place].has(CastleId(other)) and not was.is_held() {
            no_leaf
          } else if members.has(CastleId(other)) {
            leaf
          } else {
            was.leaf
          }
      }

      prove members[..place + 1] == members[..place] + [id]
      if not @castles.cells[id].is_held() { @castles.set_leaf(id, no_leaf) }
    }

    spec all = members
    members.retain(id => @castles.cells[id].is_held())
    prove members == all.filter(id => facts.get(id) is some(fact) and fact.target.size > 0)
    proof only_held_are_copied(facts, all)
  }

  (here.sorted, here.members) = (members.size, members)
}
