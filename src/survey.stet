// Gathers a history from the nodes that were in use during its span.
//
// When a branch is retired its pointers are copied, and over a span several branches may lead to
// one node. So this goes a level at a time, and reads each node once.
import ./annals { Annals, Change, Filter }
import ./archive { Archive }
import ./day { Day }
import ./node { Link, leaf_level }
import ./outcomes { Outcomes, Tenure }
import ./sheet { Row, Sheet }
import ./stone { TabletNumber }
import ./tablet { Level }

// The whole history doesn't have as many events as the latest seal counts.
pub data Miscount { found: Size, sealed: Size }

// The day that a node or an entry came into use, and the day that it was superseded. Beyond the
// history's span, it may have served for longer.
data Service { start: Day, end: Day }

const still_in_use: Day = u32.max_value()

// It wasn't in use at the end of any day.
fn Service.is_empty(self) -> Bool { @end <= @start }

// The part of a node's service that falls to one of these rows, each of which superseded the last.
fn Service.of_row(self, rows: [Row], at: Size) -> Service {
  Service { start: max(@start, rows[at].day), end: min(@end, rows.get(at + 1)?.day else @end) }
}

// `low` is where the node's castles start.
data Wanted { low: List<u8>, service: Service }

// The nodes that are wanted at one level.
type Tier { nodes: Map<TabletNumber, Wanted> = Map(), parent_level: Level? = none }

type Survey {
  found: Annals,
  outcomes: Outcomes = Outcomes(),
  sheet: Sheet = Sheet(),
  below: Tier = Tier {},
}

pub fn history(edit opened: Archive, filter: Filter) -> Annals {
  claim if succeeds
      and filter == Filter {}
      and old opened.register.summary.version is :with_every_event(_) {
    result.count() == old opened.register.summary.events
  }

  summary = opened.register.summary
  if filter.castle is none { opened.look_for_lost_seals(filter.to) }
  var survey = Survey { found: Annals(filter) }
  if summary.root is some(root) {
    survey.below.nodes[root] = Wanted {
      low: [],
      service: Service { start: day.first, end: still_in_use },
    }
  }

  while not survey.below.nodes.is_empty() {
    tier = replace(edit survey.below, Tier {})

    // Tablets are cut in order, so this takes each castle's leaves in the order they were used.
    for number in tier.nodes.keys().sorted() {
      link = Link { tablet: number, parent_level: tier.parent_level }
      wanted = tier.nodes[number]
      if summary.version.keeps_every_event() {
        survey.read_events(edit opened, link, wanted.low, wanted.service)
      } else {
        survey.read_outcomes(edit opened, link, wanted.low, wanted.service)
      }
    }
  }

  survey.outcomes.finish(edit survey.found)

  // Nothing else shows that a node has lost its last inscriptions whole.
  found = survey.found.count()
  if summary.version.keeps_every_event() and filter == Filter {} and found != summary.events {
    fail Miscount { found, sealed: summary.events }
  }

  survey.found
}

fn Survey.read_events(edit self, edit opened: Archive, link: Link, low: [u8], service: Service) {
  (level, copied) = opened.spread_all(link, low, service.end, edit @sheet)
  if level > leaf_level {
    return @below.add_children(@sheet, @sheet.all(), level, service, @found.filter)
  }

  // The copies aren't events, but they say who held each castle before its first one here.
  rows = @sheet.all().filter(row => @found.filter.keeps_castle(@sheet.bytes(row.castle)))
  @sheet.each_castle(
    rows,
    run => for at, row in run {
      if row.target.end < copied { continue }
      (castle, holder) = (@sheet.bytes(row.castle), @sheet.bytes(row.target))
      held_by: [u8] = if at == 0 { "" } else { @sheet.bytes(run[at - 1].target) }
      @found.offer(Change { day: row.day, castle, holder, held_by })
    },
  )
}

// Like a lookup, this only uses a node for the days at whose end it was in use. That's what hides
// a faint's leavings, since such stone may have no ledger.
fn Survey.read_outcomes(edit self, edit opened: Archive, link: Link, low: [u8], service: Service) {
  if service.is_empty() { return }
  last_date = if service.end > @found.filter.to {
    day.to_date(@found.filter.to)
  } else {
    day.to_date(service.end).plus_days(-1) else panic("the service starts before it ends")
  }

  level = opened.spread(link, low, last_date, edit @sheet)
  var rows = @sheet.all().filter(row => row.day < service.end)
  if level > leaf_level {
    return @below.add_children(@sheet, rows, level, service, @found.filter)
  }

  rows.retain(row => @found.filter.keeps_castle(@sheet.bytes(row.castle)))
  @sheet.each_castle(
    rows,
    run => for at, row in run {
      (holder, stood) = (@sheet.bytes(row.target), service.of_row(run, at))
      if holder.is_empty() or stood.is_empty() { continue }
      tenure = Tenure { holder, since: row.day, start: stood.start, end: stood.end }
      @outcomes.add(@sheet.bytes(row.castle), tenure, edit @found)
    },
  )
}

// Adds those of a branch's children that the history needs.
fn Tier.add_children(
  edit self,
  sheet: Sheet,
  take pointers: List<Row>,
  level: Level,
  parent: Service,
  filter: Filter,
) {
  @parent_level = level
  if filter.castle is some(castle) {
    @add_succession(sheet, node.pointers_for(castle, sheet, pointers), parent, filter)
  } else {
    sheet.each_castle(pointers, run => @add_succession(sheet, run, parent, filter))
  }
}

fn Tier.add_succession(edit self, sheet: Sheet, pointers: [Row], parent: Service, filter: Filter) {
  for at, pointer in pointers {
    here = parent.of_row(pointers, at)
    if here.end < filter.from or here.start > filter.to { continue }
    wanted = Wanted { low: sheet.bytes(pointer.castle), service: here }
    edit known = @nodes.get_or_insert(node.pointed_to(sheet.bytes(pointer.target)), wanted).service
    known = Service { start: min(known.start, here.start), end: max(known.end, here.end) }
  }
}
