// A sheet is compared with the plain way of reading a node.
import time { Date }
import ./entry { Entry }
import ./plain

// Many of these begin alike, some for longer than a prefix.
const castles: List<Text> = [
  "A",
  "Ash",
  "Ashford",
  "Ashford 2",
  "Château",
  "Sixteen letters.",
  "Sixteen letters..",
  "Sixteen letters.a",
  "Sixteen letters, and then a good many more than sixteen",
  "Z",
]

data Step { castle: u8, days: u8, target: u8, ends_inscription: Bool, refers: Bool }

fn date_after(days: u8) -> Date {
  marks.first_date.plus_days(days % 8) else panic("it's in range")
}

fn inscriptions_of(steps: [Step], is_leaf: Bool) -> List<List<u8>> {
  var inscriptions: List<List<u8>> = [[]], named = List<Entry>()
  for step in steps.first_items(100) {
    target: entry.Target = if not is_leaf {
      :child(step.target)
    } else if step.target % 4 == 0 {
      :nobody
    } else {
      :holder(castles[step.target % 10])
    }

    carved = Entry { date: date_after(step.days), castle: castles[step.castle % 10], target }
    edit text = inscriptions[inscriptions.size - 1]
    naming = named.find_last_where(earlier => earlier.castle == carved.castle)
    if is_leaf and step.refers and naming is some(number) and named[number].date <= carved.date {
      holder: Str = if target is :holder(name) { name } else { "" }
      text.extend(concat([marks.date(carved.date), "\t", marks.number(number, 2), holder, "\n"]))
    } else {
      carved.encode_onto(edit text)
      named.push(carved)
    }

    if step.ends_inscription { inscriptions.push([]) }
  }

  inscriptions
}

fn entry_of(carved: Day, castle: [u8], target: [u8], is_leaf: Bool) -> Entry? {
  (try plain.decode_all(concat([carved.le_bytes(), castle, "\t", target, "\n"]), is_leaf)).first()
}

// Returns none if the sheet refuses the entries.
fn current_on(date: Date, inscriptions: [List<u8>], is_leaf: Bool) -> List<Entry>? {
  var sheet = Sheet()
  sheet.start_node(is_leaf)
  for entries in inscriptions {
    sheet.add(entries, day.of(date)) catch Malformed {} { return none }
  }

  entries_of(sheet, sheet.current())
}

// Puts the castles' names back in place of a leaf's references.
fn spelled_out(entries: [u8], edit named: List<List<u8>>) -> List<u8>? {
  var text = List<u8>()
  for line in entries.split_inclusive('\n') {
    fields = try line.slice(date_width, line.size)
    if fields.starts_with("\t") {
      castle = try named.get(try marks.read_number(fields, 1, 2))
      text.extend(concat([line[..date_width], castle, "\t", fields[3..]]))
    } else {
      named.push(fields.cut('\t').0)
      text.extend(line)
    }
  }

  text
}

fn plain_entries(inscriptions: [List<u8>], is_leaf: Bool) -> List<Entry>? {
  var history = List<Entry>(), named = List<List<u8>>()
  for entries in inscriptions {
    text = if is_leaf { try spelled_out(entries, edit named) } else { entries }
    history.append(try plain.decode_all(text, is_leaf))
  }

  history
}

fn plain_current_on(date: Date, inscriptions: [List<u8>], is_leaf: Bool) -> entry.Current? {
  plain.current_on(date, try plain_entries(inscriptions, is_leaf))
}

fn entries_of(sheet: Sheet, rows: [Row]) -> List<Entry> {
  rows.map(row => {
    found = entry_of(row.day, sheet.bytes(row.castle), sheet.bytes(row.target), sheet.is_leaf)
    found else panic("a row is an entry")
  })
}

test "a sheet has the entries that a plain reading does" (
  steps: List<Step>,
  days: u8,
  is_leaf: Bool,
) {
  inscriptions = inscriptions_of(steps, is_leaf)
  expected = plain_entries(inscriptions, is_leaf) else panic("the entries are well formed")
  var sheet = Sheet()
  sheet.start_node(is_leaf)
  for entries in inscriptions { sheet.add(entries, day.of(date_after(days))) }

  expect entries_of(sheet, sheet.all()) == expected

  var runs = List<List<Entry>>()
  sheet.each_castle(sheet.all(), run => runs.push(entries_of(sheet, run)))
  expect runs
    == castles.sorted()
      .map(castle => expected.filter(carved => carved.castle == castle))
      .filter(run => not run.is_empty())
}

test "a sheet has the same entries in force as a plain reading" (
  steps: List<Step>,
  days: u8,
  is_leaf: Bool,
) {
  (inscriptions, date) = (inscriptions_of(steps, is_leaf), date_after(days))
  expect current_on(date, inscriptions, is_leaf)
    == plain_current_on(date, inscriptions, is_leaf)?.entries
}

test "a search finds the same entry as a plain reading" (
  steps: List<Step>,
  days: u8,
  is_leaf: Bool,
) {
  (inscriptions, date) = (inscriptions_of(steps, is_leaf), date_after(days))
  current = plain_current_on(date, inscriptions, is_leaf) else panic("the entries are well formed")
  for castle in castles {
    var sheet = Sheet(), search = Search(castle, day.of(date)), found: Entry? = none
    sheet.start_node(is_leaf)
    for entries in inscriptions { sheet.search(entries, edit search) }
    if search.best is some(best) and not best.target.is_empty() {
      found = entry_of(best.day, best.castle, best.target, is_leaf)
    }

    nearest = current.at_or_before(castle)
    expect if is_leaf and nearest?.castle != castle { found is none } else { found == nearest }
  }
}

test "a search finds the day that its entry is superseded" (
  steps: List<Step>,
  days: u8,
  is_leaf: Bool,
) {
  (inscriptions, date) = (inscriptions_of(steps, is_leaf), date_after(days))
  all = plain_entries(inscriptions, is_leaf) else panic("the entries are well formed")
  for castle in castles {
    var sheet = Sheet(), search = Search(castle, day.of(date))
    sheet.start_node(is_leaf)
    for entries in inscriptions { sheet.search(entries, edit search) }

    own = all.filter(carved => search.best is some(best) and carved.castle.bytes == best.castle)
    if own.find_last_where(carved => carved.date <= date) is some(at) {
      expect search.next == own.get(at + 1).map(carved => day.of(carved.date))
    } else {
      expect search.next is none
    }
  }
}

test "no text can crash a search or a listing" (parts: List<u8>, is_leaf: Bool) {
  first = marks.date(marks.first_date)
  var text = List<u8>()
  for part in parts.first_items(200) {
    match part % 8 {
      0 | 1 => text.extend(concat(["\n", first]))
      2 | 3 => text.push('\t')
      4 => text.extend(marks.number(part / 64, 2))
      5 => text.extend(marks.number(part, 5))
      6 => text.grow_by(part / 4, 'a')
      else => text.push(part)
    }
  }

  for entries in [text, concat([first, "a\t", text, "\n"])] {
    var sheet = Sheet(), search = Search("a", day.last), listing = Listing()
    sheet.start_node(is_leaf)
    sheet.search(entries, edit search) catch Malformed {} {}
    sheet.start_node(is_leaf)
    sheet.add(entries, day.last) catch Malformed {} { continue }
    listing.add(sheet)
    _ = sheet.all()
  }
}

test "a sheet refuses the same forged entries as a plain reading" (
  steps: List<Step>,
  place: u16,
  mark: u8,
  is_leaf: Bool,
) {
  var text = inscriptions_of(steps, is_leaf).flatten()
  if text.is_empty() { return }
  text[Int(place) % text.size] = each(max(mark, 1), '\t', '\n', 0xff)
  found = current_on(date_after(7), [text], is_leaf)
  expected = plain_current_on(date_after(7), [text], is_leaf)?.entries

  // A forged reference may be to a naming that has been superseded, and then it means nothing.
  has_references = is_leaf and steps.any(step => step.refers)
  expect if has_references { (found is none) == (expected is none) } else { found == expected }
}

test "more entries than a tablet could hold are refused" {
  entries = concat([marks.date(marks.first_date), "a\tbc"]) + "\n".bytes
  text = entries.repeat(longest_text / entries.size)
  var sheet = Sheet()
  sheet.add(text, day.last)
  expect sheet.add(entries, day.last) fails Malformed {}
}
