import ./event { Event }
import ./harness { filter_for, read_back }
import ./replay { Asked, plain_history }
import ./samples

// Some begin with others, and some differ only in case.
table Person | text: Name {
  odo        | "Odo"
  lower_case | "odo"
  younger    | "Odo the Younger"
  accented   | "Édith"
}

data Step { days: u8, castle: Person, holder: Person? }

test "the options keep what a plain replay does, in its order" (
  steps: List<Step>,
  from: u8?,
  to: u8?,
  castle: Person?,
  holder: Person?,
) {
  asked = Asked {
    from: from.map(number => samples.day(number % 8)),
    to: to.map(number => samples.day(number % 8)),
    castle: castle?.text,
    holder: holder?.text,
  }

  if from is some(start) and to is some(end) and start % 8 > end % 8 {
    expect filter_for(asked) fails :backward_span
    return
  }

  var found = Annals(filter_for(asked)), events = List<Event>(), day_number = 0
  for step in steps {
    day_number += Int(step.days % 3 == 0)
    happened = Event {
      date: samples.day(day_number),
      castle: step.castle.text,
      holder: step.holder?.text,
    }

    held_by: Text = events.last_where(earlier => earlier.castle == happened.castle)?.holder else ""
    granted_to: Text = happened.holder else ""
    found.offer(Change {
      day: day.of(happened.date),
      castle: happened.castle,
      holder: granted_to,
      held_by,
    })

    events.push(happened)
  }

  expect read_back(found) == plain_history(events, asked)
}
