// Answers questions about any date, by walking down from the latest root.
import time { Date }
import ./day { Day }
import ./leavings
import ./ledger { Listed }
import ./node { Link, Outline, Walk, leaf_level }
import ./register { Register }
import ./sheet { Listing, Malformed, Search, Sheet }
import ./stone { Damaged, Stone, TabletNumber }
import ./tablet { Level }

pub data Holding { castle: Text, holder: Text, since: Date, outlook: Outlook }

// What one leaf can say about the end of a tenure.
pub type Outlook =
  | ends_on(Date)   // that's the day of the castle's next event
  | moves_on(Date)  // it has no event before that day, which takes another lookup
  | stands          // it has no later event

pub spec fn Outlook.is_after(self, date: Date) -> Bool {
  if self is :ends_on(later) | :moves_on(later) { later > date } else { true }
}

pub type Archive {
  pub readonly stone: Stone,
  pub readonly register: Register,
  ledger: ledger.Reader = ledger.Reader(),
  // The tree's branches that lookups have read, each after the parent that led to it.
  pub readonly branches: Map<TabletNumber, Branch> = Map(),
}

pub data Branch { outline: Outline, entries: List<u8> }

pub fn open(take stone: Stone) -> Archive {
  found = register.find(edit stone)
  Archive { stone, register: found }
}

// Who holds the castle at the end of that day. It reads at most one tablet at each level of the
// tree, and searches the ledger for any of those that's spoiled.
pub fn Archive.holding(edit self, castle: Str, date: Date) -> Holding? {
  // The grant isn't from after that day, and the outlook is.
  claim if succeeds and result is some(held) {
    held.castle == castle and held.since <= date and held.outlook.is_after(date)
  }

  (held, spoiled) = @search(try @register.summary.root, castle, date)
  relied_on_for = match held?.outlook {
    none => date
    some(:ends_on(end)) => end
    some(:moves_on(move)) => move.plus_days(-1) else panic("it's after the date")
    some(:stands) => @register.summary.last_date
  }

  for found in spoiled { leavings.check(edit self, found, castle, relied_on_for) }
  held
}

// It also returns the spoiled nodes that it met, for the caller to check.
fn Archive.search(
  edit self,
  root: TabletNumber,
  castle: Str,
  date: Date,
) -> (Holding?, List<Outline>) {
  claim if succeeds and result.0 is some(held) {
    held.castle == castle and held.since <= date and held.outlook.is_after(date)
  }

  Descent { search, spoiled, retired_on, .. } = @descend(root, castle, date)
  latest = search.best else return (none, spoiled)
  if latest.target.is_empty() { return (none, spoiled) }
  holder = latest.target.utf8() else panic("a sheet checks its names")
  proof day.keeps_dates(date, day.to_date(latest.day))
  outlook = outlook_of(search.next, retired_on)
  proof if search.next is some(next) { day.keeps_dates(date, day.to_date(next)) }
  proof if retired_on is some(retired) { day.keeps_dates(date, day.to_date(retired)) }
  (Holding { castle, holder, since: day.to_date(latest.day), outlook }, spoiled)
}

// Whether a search for the castle on the last date leads to the node. Its parents on an earlier
// date can't say, since a branch's copies keep its children.
pub fn Archive.is_in_use(edit self, sought: Outline, castle: [u8]) -> Bool {
  root = @register.summary.root else return false
  @descend(root, castle, @register.summary.last_date, sought).reached == sought.space.tablet
}

// Where a walk down the tree stopped, and what it met on the way.
data Descent {
  reached: TabletNumber,
  search: Search,          // of that node, which finds nothing if the node wasn't read
  spoiled: List<Outline>,  // the spoiled nodes that were read
  retired_on: Day?,        // the first day on which a pointer that was followed is superseded
}

// Walks down to the castle's leaf on that date. If a node is sought, it stops as soon as it can
// tell whether it leads there.
fn Archive.descend(
  edit self,
  root: TabletNumber,
  castle: [u8],
  date: Date,
  sought: Outline? = none,
) -> Descent {
  claim if succeeds { result.search.until == day.of(date) }
  claim if succeeds and result.retired_on is some(retired) {
    day.is_day(retired) and retired > day.of(date)
  }

  var link = Link { tablet: root }, sheet = Sheet(), spoiled = List<Outline>()
  var retired_on: Day? = none
  loop {
    var search = Search(castle, day.of(date))
    if sought is some(goal)
        and (link.tablet == goal.space.tablet or link.parent_level == goal.level + 1) {
      return Descent { reached: link.tablet, search, spoiled, retired_on }
    }

    found = @search_node(link, date, edit sheet, edit search)
    if found.is_spoiled { spoiled.push(found) }
    if found.level <= (sought?.level else leaf_level) {
      return Descent { reached: link.tablet, search, spoiled, retired_on }
    }

    nearest = search.best else fail Damaged { tablet: link.tablet }
    if search.next is some(next) { retired_on = min(next, retired_on else next) }
    link = Link { tablet: node.pointed_to(nearest.target), parent_level: found.level }
  }
}

fn Archive.search_node(
  edit self,
  link: Link,
  date: Date,
  edit sheet: Sheet,
  edit search: Search,
) -> Outline {
  claim search.until == old search.until

  if @branches.get(link.tablet) is some(branch) and link.may_lead_to(branch.outline.level) {
    sheet.start_node(is_leaf: false)
    sheet.search(branch.entries, edit search) catch Malformed {} {
      panic("a branch is checked before it's kept")
    }

    return branch.outline
  }

  var kept = List<u8>()
  found = node.scan(edit @stone, @register, link, date, edit sheet, (edit open, entries) => {
    open.search(entries, edit search)
    if not open.is_leaf { kept.extend(entries) }
  })

  if not kept.is_empty() {
    @branches[link.tablet] = Branch { outline: found, entries: kept }
  }

  found
}

// `next` is the day of the castle's next entry in its leaf. From the day that the leaf or a branch
// above it was retired, an entry may be a faint's leavings, and an event may have no entry there.
fn outlook_of(next: Day?, retired_on: Day?) -> Outlook {
  if retired_on is some(retired) and retired <= (next else retired) {
    :moves_on(day.to_date(retired))
  } else if next is some(end) {
    :ends_on(day.to_date(end))
  } else {
    :stands
  }
}

pub fn Archive.find_in_ledger(edit self, number: TabletNumber) -> Listed? {
  @ledger.find(edit @stone, @register, number)
}

// The node is still in use. This fails if its stamps can't be those of interrupted sittings.
pub fn Archive.add_to_tally(edit self, spoiled: Outline) {
  @register.tally.add_spoiled(spoiled.space.tablet, spoiled.later_stamps)
}

// A question about every castle calls this first. If it reaches the last date, it will meet every
// node that's in use, and with the unsealed tablets that's all that a lost sitting could have
// carved.
pub fn Archive.look_for_lost_seals(edit self, until: Day) {
  if until >= day.of(@register.summary.last_date) { @register.tally.add_all_unsealed(edit @stone) }
}

// A line for every castle that's held at the end of that day, in order, with its holder and since
// when. It only reads the nodes that were in use then.
pub fn Archive.realm(edit self, date: Date) -> List<u8> {
  @look_for_lost_seals(day.of(date))
  var listing = Listing(), sheet = Sheet(), walk = Walk()
  if @register.summary.root is some(root) {
    @list(Link { tablet: root }, "", date, edit walk, edit sheet, edit listing)
  }

  listing.into_bytes()
}

fn Archive.list(
  edit self,
  link: Link,
  low: [u8],
  date: Date,
  edit walk: Walk,
  edit sheet: Sheet,
  edit listing: Listing,
) {
  walk.reach(link)
  level = @spread(link, low, date, edit sheet)
  if level == leaf_level { return listing.add(sheet) }

  children = sheet.current()
    .map(row => (copy sheet.bytes(row.castle), node.pointed_to(sheet.bytes(row.target))))
  if level == leaf_level + 1 {
    listing.expect_more(children.size * @stone.layout.tablet_size)
  }

  for (castle, child) in children {
    below = Link { tablet: child, parent_level: level }
    @list(below, castle, date, edit walk, edit sheet, edit listing)
  }
}

// Puts a node that was in use at the end of that day on the sheet, and returns its level. Its
// castles start at `low`.
pub fn Archive.spread(edit self, link: Link, low: [u8], date: Date, edit sheet: Sheet) -> Level {
  found = node.spread(edit @stone, @register, link, date, edit sheet)
  if found.is_spoiled { leavings.check(edit self, found, low, date) }
  found.level
}

// Puts all of a node's entries that count on the sheet, if the stone keeps every event. Returns its
// level, and how many of the sheet's first bytes are copies. Its parents say that it was in use
// until `used_until` at least.
pub fn Archive.spread_all(
  edit self,
  link: Link,
  low: [u8],
  used_until: Day,
  edit sheet: Sheet,
) -> (Level, Size) {
  // Leavings that were finished look like any other inscription, and may have the same date as
  // those that count. So only the ledger can say whether a node has any.
  listed = @find_in_ledger(link.tablet)
  end = listed?.counted
  var copied: Size = 0
  found = node.scan_to(edit @stone, @register, link, end, edit sheet, (edit open, stamp, text) => {
    open.add(text, day.last)
    if stamp == node.copy_stamp { copied = open.entries().size }
  })

  leavings.check_for_history(edit self, found, listed, low, used_until)
  (found.level, copied)
}
