// The answer to `who`: a tenure, with both of its dates.
import time { Date }
import ./archive { Archive }

// `until` is none if the tenure still stands.
pub data Citation { holder: Text, since: Date, until: Date? }

// The tenure that stands at the end of that day.
pub fn find(edit opened: Archive, castle: Str, date: Date) -> Citation? {
  held = try opened.holding(castle, date)
  until: Date? = match held.outlook {
    :ends_on(end) => end
    :moves_on(move) => find_end(edit opened, castle, held.since, move)
    :stands => none
  }

  Citation { holder: held.holder, since: held.since, until }
}

// The tenure hadn't ended before `start`.
fn find_end(edit opened: Archive, castle: Str, since: Date, start: Date) -> Date? {
  var tried = start
  while opened.holding(castle, tried) is some(held) and held.since == since {
    match held.outlook {
      :ends_on(end) => return end
      :moves_on(move) => tried = move
      :stands => return none
    }
  }

  tried
}

pub fn line(answer: Citation?) -> Text {
  cited = answer else return "nobody\n"
  until = cited.until else return "{cited.holder}, since {cited.since}\n"
  "{cited.holder}, since {cited.since}, until {until}\n"
}
