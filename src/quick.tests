import sim
import ./event { Event }
import ./marks

fn events_in(text: [u8]) -> List<Event?> {
  var ends = lines.Ends()
  padded = lines.padded(text)
  ends.find(text)
  var parsed = List.filled(ends.all().size, Line {})
  parse(padded, ends.all(), edit parsed)
  parsed.map(line => event_from(line, padded))
}

fn event_from(line: Line, text: [u8]) -> Event? {
  if line.castle_size == 0 { return none }
  key = line.castle
  castle = concat([key.first.le_bytes(), key.second.le_bytes(), key.third.le_bytes()])
  holder = text[line.holder_at..Int(line.holder_at) + line.holder_size]
  if not marks.is_blank(castle[line.castle_size..]) { panic("a key ends in zeros") }
  Event {
    date: day.to_date(line.day),
    castle: event.parse_name(castle[..line.castle_size]) catch _ { panic("it was accepted") },
    holder: if holder.is_empty() {
      none
    } else {
      event.parse_name(holder) catch _ { panic("it was accepted") }
    },
  }
}

// What the plain parser gives, if the names are short.
fn plain_event(line: [u8]) -> Event? {
  happened = event.parse_line(line) catch event.Mistake(_) { return none }
  if happened.castle.size > short_name or (happened.holder?.size else 0) > short_holder {
    return none
  }

  happened
}

fn expect_same_events(text: [u8]) { expect events_in(text) == text.lines().map(plain_event) }

test "with any byte changed, dropped or added, a line is accepted just if the plain parser accepts it" {
  line = concat([each("1068-02-29\tgrant\tA b\tC é d\n", "1068-02-29\tforfeit\tA\r\n")])
  others: [u8] = [0, 8, '\t', '\n', '\r', 31, ' ', '0', '9', 'a', 126, 127, 128, 0xc3, 255]
  for at in 0..line.size - 1 {
    expect_same_events(concat([line, line[..at], line[at + 1..], line]))
    for mark in others {
      expect_same_events(concat([line, line[..at], [mark], line[at + 1..], line]))
      expect_same_events(concat([line, line[..at], [mark], line[at..], line]))
    }
  }
}

test "names of every size are accepted, up to what fits in a cell" {
  for castle_size in 0..short_name + 3 {
    castle = "c".repeat(castle_size)
    var text = "9999-12-31\tforfeit\t{castle}\n"
    for size in 0..70 {
      text.add("0000-01-01\tgrant\t{castle}\t{"h".repeat(size)}\n")
    }

    expect_same_events(text)
  }
}

test "a line that's made up of likely parts is accepted just if the plain parser accepts it" (
  count: u8,
) {
  var text = ""
  for _ in 0..count % 16 {
    text.add(sim.one_of(["1066-10-14", "1066-10-14", "1066-10-15", "1067-02-29", "1066", ""]))
    text.add(sim.one_of(["\tgrant\t", "\tforfeit\t", "\tgrant", ""]))
    for _ in 0..Sim.below(6) {
      text.add(sim.one_of(["Dover", "Odo", "é", "\t", "\t", " ", "\r"]))
    }

    text.add("\n")
  }

  expect_same_events(text)
}
