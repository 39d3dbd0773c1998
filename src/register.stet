// Registers are the tablets that say which carving counts, and where the root of the tree is.
//
// The mason works in sittings, each of which records one or more events. A sitting starts with an
// opening seal in the register and ends with a closing one, and counts only once that's finished.
// Every seal repeats the whole summary, so the latest is the only one that's needed.
import io
import ./audit { Tally }
import ./latest
import ./seal { Seal, Summary, register_heading, seal_size }
import ./stone { Layout, Stone, TabletNumber }
import ./tablet { Heading, Space }

pub type Register {
  pub readonly summary: Summary,
  // A sitting was opened and never closed, so the tree's tablets may have its leavings on them.
  pub readonly is_interrupted: Bool,
  pub tally: Tally = Tally(),
  space: Space,  // where the next sitting's seals go
  next_tablet: TabletNumber,
}

// Finds the register as the last sitting left it, and sets the stone's layout.
pub fn find(edit stone: Stone) -> Register {
  stone.layout = tablet.layout_of(stone) else stone.layout
  count = TabletNumber(stone.tablet_count())
  var last = latest.find(edit stone, count) else return on_blank_stone(stone.layout, count)
  var found = Register {
    summary: last.seal.summary,
    is_interrupted: last.seal.is_opening,
    tally: audit.start_tally(edit stone, edit last, count),
    space: Space { layout: stone.layout, tablet: last.register.number, used: last.slots_end },
    next_tablet: count,
  }

  // A tablet that no closed sitting vouches for may have been ruined by a failed sync. If there's
  // one, it mustn't be the register, or stay at the end of the file.
  is_settled = last.led_from == count - 1 and found.summary.tablets == count
  if not is_settled or not found.has_room() { found.move_to_fresh_stone() }
  found
}

// The first register goes after any attempts at it.
fn on_blank_stone(layout: Layout, tablet_count: TabletNumber) -> Register {
  Register {
    summary: Summary {},
    is_interrupted: false,
    space: Space { layout, tablet: tablet_count },
    next_tablet: tablet_count + 1,
  }
}

fn Register.has_room(self) -> Bool { @space.room() >= 2 * seal_size }

fn Register.move_to_fresh_stone(edit self) { @space = @cut_tablet() }

// Sets aside a fresh tablet. Nothing is carved on it yet.
pub fn Register.cut_tablet(edit self) -> Space {
  @next_tablet += 1
  Space { layout: @space.layout, tablet: @next_tablet - 1 }
}

// The heading for a tablet that's cut during the next sitting.
pub fn Register.heading(self, level: tablet.Level) -> Heading {
  Heading { level, register: @space.tablet }
}

fn Register.carve_seal(edit self, edit stone: Stone, seal: Seal) {
  @space.inscribe(edit stone, register_heading(@space.tablet), seal.encode())
}

// Until this returns, nothing else may be carved, or a faint could go unnoticed.
pub fn Register.open_sitting(edit self, edit stone: Stone) {
  // The seal warns of leavings, and makes nothing new count.
  claim before Register.carve_seal(_, _, seal) { seal.is_opening and seal.summary == old @summary }
  claim if succeeds { Register.carve_seal returned _ }
  claim if succeeds {
    after Register.carve_seal(_, _, _) returned _ { io.File.sync returned _ }
  }

  @carve_seal(edit stone, Seal { summary: @summary, is_opening: true })
  stone.settle()
  @is_interrupted = true
}

// Makes everything that was carved in this sitting count, all at once.
pub fn Register.close_sitting(edit self, edit stone: Stone, draft: Summary) {
  // The seal has the sitting's events and dates, and the root that leads to them.
  claim before Register.carve_seal(_, _, seal) {
    not seal.is_opening and seal.summary == Summary { ..draft, tablets: old @next_tablet }
  }

  claim before Register.carve_seal(_, _, _) { io.File.sync returned _ }
  claim if succeeds { Register.carve_seal returned _ }
  claim if succeeds {
    after Register.carve_seal(_, _, _) returned _ { io.File.sync returned _ }
  }

  summary = Summary { ..draft, tablets: @next_tablet }
  stone.settle()  // Without this, a power cut could keep the seal and lose what it vouches for.
  @carve_seal(edit stone, Seal { summary, is_opening: false })
  stone.settle()

  @summary = summary
  @is_interrupted = false
  if not @has_room() { @move_to_fresh_stone() }
}
