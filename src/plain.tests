// The plain way to read and write nodes, in which every entry is a value and every node is alike.
// It's what the program did before it was tuned, on small tablets. The tests compare the two, down
// to the bytes on the stone.
import time { Date }
import ./entry { Current, Entry }
import ./event { Event }
import ./inscription
import ./marks
import ./node { Link, leaf_level }
import ./register { Register }
import ./scribe { Refusal }
import ./seal { Summary, count_width }
import ./stone { Damaged, Stone, TabletNumber }
import ./tablet { Level, Space }
import ./version { LedgerRoot }

// Returns none unless `text` is a whole number of entries.
pub fn decode_all(text: [u8], is_leaf: Bool) -> List<Entry>? {
  var entries = List<Entry>()
  if text.is_empty() { return entries }
  for line in (try text.strip_suffix("\n")).split('\n') {
    date = try marks.read_date(line, 0)
    (castle, some(rest)) = (try line.slice(marks.date_width, line.size)).cut('\t') else return none
    target: entry.Target = if not is_leaf {
      :child(try tablet.read_tablet_number(rest, 0))
    } else if rest.is_empty() {
      :nobody
    } else {
      :holder(try rest.utf8())
    }

    entries.push(Entry { date, castle: try castle.utf8(), target })
  }

  entries
}

// `history` is a node's entries, in the order they were carved.
pub fn current_on(date: Date, take history: List<Entry>) -> Current {
  var current = Current()
  for entry in take history {
    if entry.date <= date { current.apply(entry) }
  }

  current
}

data Node { level: Level, history: List<Entry>, space: Space, is_spoiled: Bool }

fn read_node(edit stone: Stone, register: Register, link: Link) -> Node {
  damaged = Damaged { tablet: link.tablet }
  var found = tablet.read(edit stone, link.tablet)
  level = found.heading?.level else fail damaged
  var history = List<Entry>(), used = tablet.heading_end
  while found.text_at(stone, used) is some(carved) {
    stamp = marks.read_number(carved, 0, count_width) else fail damaged
    if stamp > register.summary.events { break }
    history.append(decode_all(carved[count_width..], level == leaf_level) else fail damaged)
    used += carved.size + inscription.overhead
  }

  space = Space { layout: :small, tablet: link.tablet, used }
  Node { level, history, space, is_spoiled: not found.is_blank_from(stone, used) }
}

const copy_limit = tablet.capacity(:small) * 5 / 8

type OpenNode {
  level: Level,
  space: Space,
  current: Current = Current(),
  copies: List<u8>? = none,  // entries that are waiting to be carved with a stamp of 0
  draft: List<u8> = [],      // the other entries that are waiting to be carved
  is_spoiled: Bool = false,
  is_retired: Bool = false,
}

fn OpenNode.has_room_for(self, entries: [Entry]) -> Bool {
  waiting = @draft.size + if @copies is some(copies) { node.overhead + copies.size } else { 0 }
  not @is_spoiled and node.overhead + waiting + entry.total_size(entries) <= @space.room()
}

fn OpenNode.carve_draft(edit self, edit stone: Stone, register: Register, stamp: Size) {
  if @copies.take() is some(copies) and not copies.is_empty() {
    @space.inscribe(edit stone, register.heading(@level), node.text(0, copies))
  }

  // A fresh node needs its heading even if it has no entries.
  if @draft.is_empty() and @space.used > 0 { return }
  @space.inscribe(edit stone, register.heading(@level), node.text(stamp, @draft))
  @draft.clear()
}

// Drop a Scribe after any failure other than a Refusal, and open a new one.
pub type Scribe {
  stone: Stone,
  register: Register,
  summary: Summary,  // as it will be after the next commit
  nodes: Map<TabletNumber, OpenNode> = Map(),
  changed: Set<TabletNumber> = Set(),
}

pub fn open(take stone: Stone) -> Scribe {
  found = register.find(edit stone)
  var scribe = Scribe { stone, summary: found.summary, register: found }
  if scribe.register.is_interrupted { scribe.mend() }
  scribe
}

// The number of events that are safely on stone.
pub fn Scribe.events_committed(self) -> Size { @register.summary.events }

pub fn Scribe.events_drafted(self) -> Int { @summary.events - @events_committed() }

// A refused event changes nothing.
pub fn Scribe.draft(edit self, event: Event) {
  if event.date < @summary.last_date { fail Refusal.out_of_order(@summary.last_date) }
  if @summary.root is none and event.holder is none { fail Refusal.not_held }

  root = @summary.root else @cut_node(leaf_level, [])
  target: entry.Target = if event.holder is some(name) { :holder(name) } else { :nobody }
  @summary.root = @record(root, Entry { date: event.date, castle: event.castle, target })
  @summary.events += 1
  @summary.last_date = event.date
}

// Returns the tree's root, which may be a new one.
fn Scribe.record(edit self, root: TabletNumber, fresh: Entry) -> TabletNumber {
  var top = root, is_recorded = false
  while not is_recorded {
    top = @grow(top, @insert(Link { tablet: top }, "", fresh, edit is_recorded), fresh.date)
  }

  top
}

// Once this returns, the drafted events survive any faint. Until then, they all count or none does.
pub fn Scribe.commit(edit self) {
  if @events_drafted() == 0 { return }

  @register.open_sitting(edit @stone)

  // Going in order means that a faint leaves no blank tablets behind the last one.
  for number in @changed.keys().sorted() {
    edit changed = @nodes.get(number) else panic("a changed node stays in memory")
    changed.carve_draft(edit @stone, @register, @summary.events)
    if changed.is_retired { _ = @nodes.swap_remove(number) }
  }

  @register.close_sitting(edit @stone, @summary)
  @summary = @register.summary
  @changed.clear()
}

fn Scribe.in_memory(self, number: TabletNumber) -> edit OpenNode {
  @nodes.get(number) else panic("a node is read before it's used")
}

fn Scribe.read_once(edit self, link: Link) {
  if @nodes.has(link.tablet) { return }
  last_date = @summary.last_date
  Node { level, history, space, is_spoiled } = read_node(edit @stone, @register, link)
  @nodes[link.tablet] = OpenNode {
    level,
    space,
    is_spoiled,
    current: current_on(last_date, history),
  }
}

fn Scribe.mend(edit self) {
  root = @summary.root else return
  last_date = @summary.last_date
  var spoiled = List<Space>(), unlisted = List<Space>()
  @summary.root = @mend_tree(root, last_date, edit spoiled)
  had = match @register.summary.version {
    :with_ledger(top) | :with_every_event(top) => top
    :before_ledger(_) => {
      @summary.version = :before_ledger(last_date)
      return
    }
  }

  var ledger: TabletNumber? = none
  if had is some(top) { ledger = @mend_tree(top, last_date, edit unlisted) }
  for space in spoiled {
    top = ledger else @cut_node(leaf_level, [])
    listed = Entry { date: last_date, castle: " {space.tablet}", target: :holder("{space.used}") }
    ledger = @record(top, listed)
  }

  listed_in = LedgerRoot(ledger else return)
  @summary.version = if @summary.version is :with_ledger(_) {
    :with_ledger(listed_in)
  } else {
    :with_every_event(listed_in)
  }
}

fn Scribe.mend_tree(
  edit self,
  root: TabletNumber,
  last_date: Date,
  edit spoiled: List<Space>,
) -> TabletNumber {
  // Retiring the root would make the tree taller at each faint, so it's copied whole.
  found = read_node(edit @stone, @register, Link { tablet: root })
  top = if found.is_spoiled { @cut_node(found.level, found.history) } else { root }
  @grow(top, @retire_spoiled(Link { tablet: top }, "", last_date, edit spoiled), last_date)
}

// Returns the pointers to this node's copies if it was retired.
fn Scribe.retire_spoiled(
  edit self,
  link: Link,
  low: Str,
  last_date: Date,
  edit spoiled: List<Space>,
) -> List<Entry> {
  @read_once(link)
  here = @in_memory(link.tablet)
  (level, is_spoiled) = (here.level, here.is_spoiled)
  if is_spoiled { spoiled.push(here.space) }
  var copies = List<Entry>()
  if level > leaf_level {
    for pointer in copy here.current.entries {
      copies.append(
        @retire_spoiled(node.child(pointer, level), pointer.castle, last_date, edit spoiled)
      )
    }
  }

  if is_spoiled or not copies.is_empty() {
    @add_or_retire(link.tablet, low, copies, last_date)
  } else {
    []
  }
}

// Adds a leaf's entry below a node whose castles start at `low`. Returns the
// pointers to the node's copies if the node was retired.
fn Scribe.insert(
  edit self,
  link: Link,
  low: Str,
  take fresh: Entry,
  edit is_recorded: Bool,
) -> List<Entry> {
  split_on = fresh.date
  @read_once(link)
  here = @in_memory(link.tablet)
  nearest = here.current.at_or_before(fresh.castle)
  if here.level == leaf_level {
    if fresh.target is :nobody and nearest?.castle != fresh.castle { fail Refusal.not_held }
    is_recorded = here.has_room_for([fresh]) or @summary.version is not :with_every_event(_)
    if not is_recorded { return @retire(link.tablet, low, split_on) }
    return @add_or_retire(link.tablet, low, [fresh], split_on)
  }

  // Take just these, since using `here` during the call would copy the whole node.
  pointer = nearest else fail Damaged { tablet: link.tablet }
  below = node.child(pointer, here.level)
  child_low: Text = copy pointer.castle
  copies = @insert(below, child_low, fresh, edit is_recorded)
  if copies.is_empty() { [] } else { @add_or_retire(link.tablet, low, copies, split_on) }
}

// Returns nothing if the entries fit. Otherwise it retires the node, and returns the pointers to
// its copies, which its parent has to be given.
fn Scribe.add_or_retire(
  edit self,
  number: TabletNumber,
  low: Str,
  take entries: List<Entry>,
  split_on: Date,
) -> List<Entry> {
  @changed.add(number)
  edit here = @in_memory(number)
  fits = here.has_room_for(entries)
  for added in take entries {
    if fits { added.encode_onto(edit here.draft) }
    here.current.apply(added)
  }

  if fits { [] } else { @retire(number, low, split_on) }
}

fn Scribe.retire(edit self, number: TabletNumber, low: Str, split_on: Date) -> List<Entry> {
  @changed.add(number)
  edit here = @in_memory(number)
  here.is_retired = true
  level = here.level
  shares = entry.divide(replace(edit here.current, Current()).entries, copy_limit)
  var pointers = List<Entry>()
  for share in take shares {
    // The first copy has to cover the node's whole range, down to castles that it hasn't met yet.
    castle: Text = if pointers.is_empty() { low } else { share[0].castle }
    child = @cut_node(level, share)
    if level == leaf_level and @summary.version is :with_every_event(_) {
      edit fresh = @in_memory(child)
      fresh.copies = fresh.draft.take()
    }

    pointers.push(Entry { date: split_on, castle, target: :child(child) })
  }

  pointers
}

// Puts new roots above this one, until one of them has room for the pointers that it's given.
fn Scribe.grow(
  edit self,
  root: TabletNumber,
  take copies: List<Entry>,
  split_on: Date,
) -> TabletNumber {
  var top = root
  while not copies.is_empty() {
    past = Entry { date: marks.first_date, castle: "", target: :child(top) }
    top = @cut_node(@in_memory(top).level + 1, [past])
    copies = @add_or_retire(top, "", copies, split_on)
  }

  top
}

fn Scribe.cut_node(edit self, level: Level, take entries: List<Entry>) -> TabletNumber {
  var fresh = OpenNode { level, space: @register.cut_tablet() }
  for copied in take entries {
    copied.encode_onto(edit fresh.draft)
    fresh.current.apply(copied)
  }

  number = fresh.space.tablet
  @nodes[number] = fresh
  @changed.add(number)
  number
}
