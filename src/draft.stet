// The entries that are waiting to be carved on a node's tablet.
import ./entry
import ./node
import ./register { Register }
import ./stone { Stone }
import ./tablet { Level, Space }

pub type Draft {
  pub readonly level: Level,
  pub readonly space: Space,
  pub entries: List<u8> = [],
  pub readonly is_spoiled: Bool,
  room: Int,         // how many bytes of entries the tablet can take in this sitting
  copied: Size = 0,  // how many of the first bytes of entries are to be stamped as copies
}

// Nothing more fits on a node that's spoiled.
pub fn Draft.new(level: Level, space: Space, is_spoiled: Bool = false) -> Draft {
  Draft { level, space, is_spoiled, room: if is_spoiled { -1 } else { room_in(space) } }
}

// A long draft takes several inscriptions, each of them whole entries.
const most_in_one = tablet.longest_inscription - node.overhead
const least_in_full_one = most_in_one - entry.longest_size

fn room_in(space: Space) -> Int {
  room = space.room()
  inscriptions = if room <= tablet.longest_inscription {
    1
  } else {
    room.ceil_div(least_in_full_one)
  }

  room - inscriptions * node.overhead
}

pub inline fn Draft.has_room_for(self, size: Int) -> Bool { @entries.size + size <= @room }

// Sets the entries so far apart from any that follow, which takes at most one more inscription.
pub fn Draft.mark_as_copies(edit self) {
  @copied = @entries.size
  @room -= node.overhead
}

pub fn Draft.carve(edit self, edit stone: Stone, register: Register, stamp: Size) {
  // A fresh node needs its heading even if it has no entries.
  if @entries.is_empty() and @space.used > 0 { return }

  var due = List<u8>(), done: Size = 0
  due.reserve(if @space.used == 0 { @space.layout.tablet_size } else { 2 * @entries.size })
  loop {
    (end, mark) = if done < @copied { (@copied, node.copy_stamp) } else { (@entries.size, stamp) }
    rest = @entries[done..end]
    size = if rest.size <= most_in_one { rest.size } else { end_of_last_entry(rest[..most_in_one]) }
    @space.compose(edit due, register.heading(@level), node.text(mark, rest[..size]))
    done += size
    if done == @entries.size { break }
  }

  // A fresh node's first draft is usually far longer than its later ones, so that memory is freed.
  if @space.used == 0 { @entries = [] } else { @entries.clear() }
  @space.carve(edit stone, due)
  (@room, @copied) = (room_in(@space), 0)
}

fn end_of_last_entry(entries: [u8]) -> Size {
  1 + (entries.find_last('\n') else panic("an entry is shorter than an inscription"))
}

// A copy is at most this full, so it takes a good number of new entries to retire it again. That's
// what keeps the stone in proportion to the history. It's over a half so that a node in which
// everything is current divides in two, and not in three or four.
pub fn Draft.copy_limit(self) -> Size { tablet.capacity(@space.layout) * 5 / 8 }
