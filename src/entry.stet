// The entries of the time-split B-tree, and the rules for reading and splitting a node's entries.
//
// A node never changes an entry. It adds a later one for the same castle, which supersedes it.
//
// The writer keeps its branches' entries as the values here. A leaf's entries stay bytes, for speed
// (see leaves.stet and sheet.stet), and only the tests' plain writer makes values of them.
import time { Date }
import ./day
import ./event
import ./marks
import ./meaning
import ./stone { TabletNumber }
import ./tablet { number_width }

// In a leaf, an entry says who holds `castle` from `date` on. In a branch, it says which child
// covers the castles from `castle` up to the next entry's, from `date` on.
pub data Entry { date: Date, castle: Text, target: Target }

pub type Target = holder(Text) | nobody | child(TabletNumber)

pub const longest_size = marks.date_width + 2 * (event.max_name_bytes + 1)

pub trait Carved { carved_size(self) -> Size }

// An entry is carved as: date (4 digits) | castle | tab | holder, nothing or child (5) | newline
pub Entry is Carved {
  fn carved_size(self) -> Size {
    target_size = match @target {
      :holder(name) => name.size
      :nobody => 0
      :child(_) => number_width
    }

    marks.date_width + @castle.size + 1 + target_size + 1
  }
}

pub spec fn Entry.fact(self) -> meaning.Fact {
  target = match @target {
    :holder(name) => name.bytes
    :nobody => []
    :child(number) => marks.digits_of(number, number_width)
  }

  meaning.Fact { day: day.of(@date), castle: @castle.bytes, target }
}

pub fn Entry.encode_onto(self, edit text: List<u8>) {
  claim text.size == old text.size + @carved_size()
  claim text == old text + meaning.naming(@fact())

  proof marks.is_written_one_way(marks.date(@date), marks.days_until(@date))
  proof marks.is_written_one_way(day.of(@date).le_bytes(), marks.days_until(@date))
  text.extend(marks.date(@date))
  text.extend(@castle)
  text.push('\t')
  match @target {
    :holder(name) => text.extend(name)
    :nobody => {}
    :child(number) => text.extend(marks.number(number, number_width))
  }

  text.push('\n')
}

pub fn total_size<T: Carved>(entries: [T]) -> Int { entries.sum(entry => entry.carved_size()) }

// The entries of a node that are in force: one for each castle, in order, and no forfeits.
pub type Current { pub readonly entries: List<Entry> = [] }
  claim every i in 0..@entries.size {
    every j in i + 1..@entries.size { @entries[i].castle < @entries[j].castle }
  }
  claim every entry in @entries { entry.target is not :nobody }

pub fn Current.new() -> Current { Current {} }

pub fn Current.apply(edit self, take entry: Entry) {
  // A grant or a pointer comes into force, and a forfeit leaves nothing for its castle.
  claim if old entry.target is :nobody {
    every kept in @entries { kept.castle != old entry.castle }
  } else {
    @entries.has(old entry)
  }

  // No other castle is affected.
  claim every other in old @entries { other.castle == old entry.castle or @entries.has(other) }
  claim every kept in @entries { kept == old entry or (old @entries).has(kept) }

  at = @entries.partition_point(other => other.castle < entry.castle)
  is_present = at < @entries.size and @entries[at].castle == entry.castle
  if entry.target is :nobody {
    if is_present { _ = @entries.remove(at) }
  } else if is_present {
    @entries[at] = entry
  } else {
    @entries.insert(at, entry)
  }
}

// The entry for this castle, or else the nearest one before it.
pub fn Current.at_or_before(self, castle: Str) -> read Entry? {
  claim if result is some(found) {
    @entries.has(found)
      and found.castle <= castle
      and every other in @entries { other.castle <= found.castle or other.castle > castle }
  } else {
    every other in @entries { other.castle > castle }
  }

  @entries.get(@entries.partition_point(entry => entry.castle <= castle) - 1)
}

// Divides the entries by castle, into shares of at most `limit` bytes, by halving them as often as
// it takes. There's always at least one share, even if it's empty.
pub fn divide<T: Carved + Copy + Equal>(entries: [T], limit: Size) -> List<List<T>> {
  claim result.flat_map(share => share) == entries
  claim result.size >= 1
  claim every share in result { share.size < 2 or total_size(share) <= limit }
  claim every share in result { entries.is_empty() or not share.is_empty() }

  total = total_size(entries)
  if total <= limit or entries.size < 2 { return [copy entries] }

  var middle = 1, size = entries[0].carved_size()
  while middle < entries.size - 1 and size < total / 2 {
    size += entries[middle].carved_size()
    middle += 1
  }

  divide(entries[..middle], limit) + divide(entries[middle..], limit)
}
