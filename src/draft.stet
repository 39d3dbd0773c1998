// The entries that are waiting to be carved on a node's tablet.
import ./node
import ./register { Register }
import ./stone { Stone }
import ./tablet { Level, Space }

pub type Draft {
  pub readonly level: Level,
  pub readonly space: Space,
  pub entries: List<u8> = [],
  pub readonly is_spoiled: Bool,
  room: Int,  // how many bytes of entries the tablet can take in this sitting
}

// Nothing more fits on a node that's spoiled.
pub fn Draft.new(level: Level, space: Space, is_spoiled: Bool = false) -> Draft {
  Draft { level, space, is_spoiled, room: if is_spoiled { -1 } else { room_in(space) } }
}

fn room_in(space: Space) -> Int { space.room() - node.overhead }

pub inline fn Draft.has_room_for(self, size: Int) -> Bool { @entries.size + size <= @room }

pub fn Draft.carve(edit self, edit stone: Stone, register: Register, stamp: Size) {
  // A fresh node needs its heading even if it has no entries.
  if @entries.is_empty() and @space.used > 0 { return }
  @space.inscribe(edit stone, register.heading(@level), node.text(stamp, @entries))
  @entries.clear()
  @room = room_in(@space)
}

// A copy is at most this full, so it takes a good number of new entries to retire it again. That's
// what keeps the stone in proportion to the history. It's over a half so that a node in which
// everything is current divides in two, and not in three or four.
pub const copy_limit = tablet.capacity * 5 / 8
