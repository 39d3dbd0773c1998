// Adds events to the time-split B-tree. They're drafted in memory, and carved by `commit`.
//
// An entry goes in its node's blank space. When there isn't room, the node is retired: its current
// entries are copied to fresh stone, and its parent gets a dated pointer to each copy. The parent's
// old pointer stays, and still serves earlier dates. A retired root gets a new parent, so the
// latest root leads to the whole history, and every leaf is at the same depth.
//
// This module keeps the branches, and leaves.stet keeps the leaves.
import time { Date }
import ./audit
import ./castles { LeafId }
import ./day as days { Day }
import ./draft { Draft }
import ./entry { Current, Entry }
import ./event { Event, max_name_bytes }
import ./leaves { Leaves }
import ./ledger
import ./marks
import ./node { Link, Outline, Walk, leaf_level }
import ./quick
import ./register { Register }
import ./seal { Summary }
import ./sheet { Malformed, Sheet }
import ./stone { Damaged, Stone, TabletNumber }
import ./tablet { Level, Space }
import ./version { LedgerRoot }

pub type Refusal = out_of_order(last_date: Date) | not_held

pub fn Refusal.message(self) -> Text {
  match self {
    :out_of_order(last_date) => "events go in date order, and the last one was on {last_date}"
    :not_held => "nobody holds that castle, so it can't be forfeited"
  }
}

type Branch { draft: Draft, current: Current = Current(), is_retired: Bool = false }

// Drop a Scribe after any failure other than a Refusal, and open a new one.
pub type Scribe {
  stone: Stone,
  register: Register,
  summary: Summary,  // as it will be after the next commit
  leaves: Leaves,
  branches: Map<TabletNumber, Branch> = Map(),
  changed_branches: Set<TabletNumber> = Set(),
  sheet: Sheet = Sheet(),  // the node that was read last
}

pub fn open(take stone: Stone) -> Scribe {
  found = audit.open(edit stone)
  var scribe = Scribe { stone, summary: found.summary, register: found, leaves: Leaves() }
  if scribe.register.is_interrupted { scribe.mend() }
  scribe
}

// The number of events that are safely on stone.
pub fn Scribe.events_committed(self) -> Size { @register.summary.events }

pub fn Scribe.events_drafted(self) -> Int { @summary.events - @events_committed() }

// A refused event changes nothing.
pub fn Scribe.draft(edit self, event: Event) {
  if event.date < @summary.last_date { fail Refusal.out_of_order(@summary.last_date) }
  if @summary.root is none and event.holder is none { fail Refusal.not_held }

  root = @summary.root else @cut_first_leaf()
  leaf = @leaf_for(root, event.castle)
  if event.holder is none and not @leaves.is_held(event.castle) { fail Refusal.not_held }

  holder: Str = if event.holder is some(name) { name } else { "" }
  @summary.root = @record(root, leaf, event.castle, holder, event.date)
  @summary.events += 1
  @summary.last_date = event.date
}

// Adds an entry to the castle's leaf, and returns the tree's root, which may be a new one.
fn Scribe.record(
  edit self,
  root: TabletNumber,
  leaf: LeafId,
  castle: Str,
  holder: Str,
  date: Date,
) -> TabletNumber {
  // The copies have room to spare, so the entry goes after them.
  if @summary.version.keeps_every_event() and not @leaves.has_room_for(leaf, castle, holder) {
    top = @split(root, castle, date)
    fits = @leaves.record(@leaf_for(top, castle), castle, holder, days.of(date))
    if not fits { fail Damaged { tablet: root } }  // A forged branch has led to another leaf.
    return top
  }

  // On earlier stone, an entry that doesn't fit only shows in what's copied.
  if @leaves.record(leaf, castle, holder, days.of(date)) {
    root
  } else {
    @split(root, castle, date)
  }
}

// Retires the castle's leaf, and returns the tree's root, which may be a new one.
fn Scribe.split(edit self, root: TabletNumber, castle: Str, split_on: Date) -> TabletNumber {
  @grow(root, @retire_leaf_for(Link { tablet: root }, "", castle, split_on), split_on)
}

// Readies parsed lines for `draft_run`.
pub fn Scribe.look_ahead(self, edit lines: [quick.Line]) { @leaves.look_ahead(edit lines) }

// Drafts lines of `text`, up to the first that has to be left to `draft`. Returns how many.
pub fn Scribe.draft_run(edit self, text: [u8], lines: [quick.Line]) -> Size {
  count = @leaves.record_run(text, lines, days.of(@summary.last_date))
  @summary.events += count
  if count > 0 { @summary.last_date = days.to_date(lines[count - 1].day) }
  count
}

// Once this returns, the drafted events survive any faint. Until then, they all count or none does.
pub fn Scribe.commit(edit self) {
  claim if succeeds { @events_committed() == old @summary.events }
  claim if succeeds and old @events_drafted() > 0 { Register.close_sitting returned _ }

  // All the carving on nodes comes between the two seals.
  claim before Draft.carve(_, _, _, _) {
    Register.open_sitting returned _ and Register.close_sitting never called
  }

  if @events_drafted() == 0 { return }

  @register.open_sitting(edit @stone)

  for (_, waiting) in @waiting_drafts() {
    edit due = match waiting {
      :branch(number) =>
        (@branches.get(number) else panic("a changed branch stays in memory")).draft
      :open_leaf(id) => @leaves.open[id].draft
      :retired_leaf(at) => @leaves.retired[at]
    }

    due.carve(edit @stone, @register, @summary.events)
  }

  @register.close_sitting(edit @stone, @summary)
  @summary = @register.summary
  for number in @changed_branches {
    if @branch(number).is_retired { _ = @branches.swap_remove(number) }
  }

  @changed_branches.clear()
  @leaves.changed.clear()
  @leaves.retired.clear()
}

type Waiting = branch(TabletNumber) | open_leaf(LeafId) | retired_leaf(Size)

// Going in order of tablet means that a faint leaves no blank tablets behind the last one.
fn Scribe.waiting_drafts(self) -> List<(TabletNumber, Waiting)> {
  var waiting = List<(TabletNumber, Waiting)>()
  for number in @changed_branches { waiting.push((number, :branch(number))) }
  for id in @leaves.changed {
    waiting.push((@leaves.open[id].draft.space.tablet, :open_leaf(id)))
  }

  for at, retired in @leaves.retired { waiting.push((retired.space.tablet, :retired_leaf(at))) }
  waiting.sort_by_int(((number, _)) => number)
  waiting
}

fn Scribe.branch(self, number: TabletNumber) -> edit Branch {
  @branches.get(number) else panic("a branch is read before it's used")
}

// Reads a node, unless it's in memory. Returns its id if it's a leaf.
fn Scribe.read_once(edit self, link: Link) -> LeafId? {
  if @branches.get(link.tablet) is some(branch) {
    if not link.may_lead_to(branch.draft.level) { fail Damaged { tablet: link.tablet } }
    return none
  }

  if @leaves.on_tablet(link.tablet) is some(leaf) { return leaf }
  _ = @read(link)
  @leaves.on_tablet(link.tablet)
}

fn Scribe.read(edit self, link: Link) -> Outline {
  found = node.spread(edit @stone, @register, link, @register.summary.last_date, edit @sheet)
  blank = Draft(found.level, found.space, found.is_spoiled)
  if found.level == leaf_level {
    @leaves.add_from_sheet(blank, @sheet) catch Malformed {} {
      fail Damaged { tablet: link.tablet }
    }
  } else {
    var current = Current()
    for row in @sheet.current() {
      if row.castle.size() > max_name_bytes { fail Damaged { tablet: link.tablet } }
      current.apply(node.entry_for(@sheet, row))
    }

    @branches[link.tablet] = Branch { draft: blank, current }
  }

  found
}

// An interrupted sitting may have left whole inscriptions behind. For now their stamps are too high
// to count, but later sittings will catch up with those. They can't be erased, so this retires each
// node that has any, as of the last event's date. That hides them for good: a search for that date
// or a later one goes to the copies, and one for an earlier date ignores them by their own dates.
//
// Like any draft, this is carved by the next commit. If that's interrupted too, it's done again.
fn Scribe.mend(edit self) {
  root = @summary.root else return
  last_date = @summary.last_date
  var mender = Mender { last_date }
  @summary.root = @mend_tree(root, edit mender)
  @summary.version = match @register.summary.version {
    :before_ledger(_) => :before_ledger(last_date)
    :with_ledger(ledger_root) => :with_ledger(@add_to_ledger(ledger_root, mender))
    :with_every_event(ledger_root) => :with_every_event(@add_to_ledger(ledger_root, mender))
  }
}

type Mender {
  last_date: Date,  // that of the last recorded event, as of which nodes are retired
  walk: Walk = Walk(),
  retired: List<Space> = [],  // the spoiled nodes, each up to the end of what counts on it
}

// Returns the tree's root, which may be a new one.
fn Scribe.mend_tree(edit self, root: TabletNumber, edit mender: Mender) -> TabletNumber {
  var top = root

  // Retiring the root would make the tree taller at each faint, so it's copied whole.
  if @read(Link { tablet: root }).is_spoiled {
    mender.walk.reach(Link { tablet: root })
    top = @copy_whole(root)
  }

  @grow(top, @retire_spoiled(Link { tablet: top }, "", edit mender), mender.last_date)
}

// Returns the ledger's root, if it has one by now.
fn Scribe.add_to_ledger(edit self, root: LedgerRoot?, take mender: Mender) -> LedgerRoot? {
  spoiled = mender.retired.take()
  if root is none and spoiled.is_empty() { return none }

  // A faint while mending can spoil the ledger too.
  var top = if root is some(number) { @mend_tree(number, edit mender) } else { @cut_first_leaf() }
  for counted in spoiled {
    castle = ledger.castle_for(counted.tablet)
    top = @record(top, @leaf_for(top, castle), castle, ledger.holder_for(counted), mender.last_date)
  }

  LedgerRoot(top)
}

// Moves the node that was read last to fresh stone, with all of its entries.
fn Scribe.copy_whole(edit self, number: TabletNumber) -> TabletNumber {
  space = @register.cut_tablet()
  var whole = Draft(@level_of(number), space)
  whole.entries.extend(@sheet.entries())
  if @leaves.on_tablet(number) is some(leaf) {
    _ = @leaves.move(leaf, whole)
  } else {
    spoiled = @branches.swap_remove(number) else panic("the node was just read")
    @branches[space.tablet] = Branch { draft: whole, current: spoiled.current }
    @changed_branches.add(space.tablet)
  }

  space.tablet
}

// Retires each spoiled node from this one down. Returns the pointers to this one's copies, if it
// was retired.
fn Scribe.retire_spoiled(edit self, link: Link, low: Str, edit mender: Mender) -> List<Entry> {
  mender.walk.reach(link)
  last_date = mender.last_date
  if @read_once(link) is some(leaf) {
    if not @leaves.open[leaf].draft.is_spoiled { return [] }
    mender.retired.push(@leaves.open[leaf].draft.space)
    return @retire_leaf(leaf, low, last_date)
  }

  here = @branch(link.tablet)
  (level, is_spoiled) = (here.draft.level, here.draft.is_spoiled)
  if is_spoiled { mender.retired.push(here.draft.space) }

  var copies = List<Entry>()
  for pointer in copy here.current.entries {
    copies.append(@retire_spoiled(node.child(pointer, level), pointer.castle, edit mender))
  }

  if is_spoiled or not copies.is_empty() {
    @add_pointers_or_retire(link.tablet, low, copies, last_date)
  } else {
    []
  }
}

fn Scribe.cut_first_leaf(edit self) -> TabletNumber {
  space = @register.cut_tablet()
  @leaves.add(Draft(leaf_level, space))
  space.tablet
}

// The branch's pointer to the child that covers this castle.
fn Scribe.pointer_for(self, number: TabletNumber, castle: Str) -> read Entry {
  @branch(number).current.at_or_before(castle) else fail Damaged { tablet: number }
}

// Walks down to the castle's leaf, and leaves every node on the way in memory.
fn Scribe.leaf_for(edit self, root: TabletNumber, castle: Str) -> LeafId {
  var link = Link { tablet: root }
  loop {
    if @read_once(link) is some(leaf) { return leaf }
    link = node.child(@pointer_for(link.tablet, castle), @level_of(link.tablet))
  }
}

// Retires the castle's leaf, below a node whose castles start at `low`. Returns the pointers to
// that node's copies, if it was retired too.
fn Scribe.retire_leaf_for(
  edit self,
  link: Link,
  low: Str,
  castle: Str,
  split_on: Date,
) -> List<Entry> {
  if @read_once(link) is some(leaf) { return @retire_leaf(leaf, low, split_on) }

  pointer = copy @pointer_for(link.tablet, castle)
  below = node.child(pointer, @level_of(link.tablet))
  copies = @retire_leaf_for(below, pointer.castle, castle, split_on)
  if copies.is_empty() { [] } else { @add_pointers_or_retire(link.tablet, low, copies, split_on) }
}

fn Scribe.retire_leaf(edit self, leaf: LeafId, low: Str, split_on: Date) -> List<Entry> {
  successors = @leaves.retire(leaf, edit @register)
  if @summary.version.keeps_every_event() {
    for fresh in successors {
      id = @leaves.on_tablet(fresh.tablet) else panic("a fresh leaf is open")
      @leaves.open[id].draft.mark_as_copies()
    }
  }

  successors.map(fresh => {
    Entry { date: split_on, castle: fresh.low else low, target: :child(fresh.tablet) }
  })
}

// Returns nothing if the pointers fit in the branch. Otherwise it retires the branch, and returns
// the pointers to its copies, which its parent has to be given. They're dated `split_on`.
fn Scribe.add_pointers_or_retire(
  edit self,
  number: TabletNumber,
  low: Str,
  take entries: List<Entry>,
  split_on: Date,
) -> List<Entry> {
  @changed_branches.add(number)
  edit here = @branch(number)
  fits = here.draft.has_room_for(entry.total_size(entries))
  for added in take entries {
    if fits { added.encode_onto(edit here.draft.entries) }
    here.current.apply(added)
  }

  if fits { return [] }

  here.is_retired = true
  level = here.draft.level
  shares = entry.divide(replace(edit here.current, Current()).entries, here.draft.copy_limit())
  var pointers = List<Entry>()
  for share in take shares {
    // The first copy has to cover the node's whole range, down to castles that it hasn't met yet.
    castle: Text = if pointers.is_empty() { low } else { share[0].castle }
    pointers.push(Entry { date: split_on, castle, target: :child(@cut_branch(level, share)) })
  }

  pointers
}

// A node that isn't an open branch is a leaf, which may just have been retired.
fn Scribe.level_of(self, number: TabletNumber) -> Level {
  if @branches.get(number) is some(branch) { branch.draft.level } else { leaf_level }
}

// Puts new roots above this one, until one of them has room for the pointers that it's given.
// Returns that one.
fn Scribe.grow(
  edit self,
  root: TabletNumber,
  take copies: List<Entry>,
  split_on: Date,
) -> TabletNumber {
  var top = root
  while not copies.is_empty() {
    past = Entry { date: marks.first_date, castle: "", target: :child(top) }
    level = Level.of(@level_of(top) + 1) else fail Damaged { tablet: root }  // It was forged.
    top = @cut_branch(level, [past])
    copies = @add_pointers_or_retire(top, "", copies, split_on)
  }

  top
}

fn Scribe.cut_branch(edit self, level: Level, take entries: List<Entry>) -> TabletNumber {
  var fresh = Branch { draft: Draft(level, @register.cut_tablet()) }
  for copied in take entries {
    copied.encode_onto(edit fresh.draft.entries)
    fresh.current.apply(copied)
  }

  number = fresh.draft.space.tablet
  @branches[number] = fresh
  @changed_branches.add(number)
  number
}
