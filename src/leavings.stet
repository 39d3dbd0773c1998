// Tells a faint's leavings from damage.
//
// A node is spoiled if it has marks after the inscriptions that count. A faint leaves a node so,
// but so does a lost mark, and the node can't say which it was. Only two things explain it:
// - The faint is unmended. A sitting stands interrupted, and the node is still in use. Its stamps
//   then go in the tally, which fails if they're too many for faints (see audit.stet).
// - The faint was mended. The node was retired then, after the days that it's relied on for.
import time { Date }
import ./archive { Archive }
import ./day
import ./ledger { Listed }
import ./node { Outline }
import ./register { Register }
import ./stone { Damaged }
import ./tablet { Space }

// Fails if no node that a search for this date reaches could be spoiled. It reads nothing, so it's
// done as each node is read. Writers and the ledger's reader need no more than this, since they
// only search for the last date. A question goes on to `check`.
pub fn screen(register: Register, found: Outline, date: Date) {
  if not found.is_spoiled or register.is_interrupted { return }

  // Mending retires every spoiled node, so afterward only a search for an earlier date can reach
  // one.
  may_be_mended = match register.summary.version {
    :before_ledger(mended_on) => date < mended_on
    :with_ledger(root) | :with_every_event(root) =>
      root is not none and date < register.summary.last_date
  }

  if not may_be_mended { fail Damaged { tablet: found.space.tablet } }
}

// Fails unless a faint explains a spoiled node that's relied on as far as that day. The castle is
// any in its range. One question may meet many, so this reads no branch or ledger tablet twice.
pub fn check(edit opened: Archive, spoiled: Outline, castle: [u8], date: Date) {
  summary = opened.register.summary
  if may_be_unmended(edit opened, spoiled, castle, is_known_in_use: date >= summary.last_date) {
    return opened.add_to_tally(spoiled)
  }

  is_mended = if summary.version is :before_ledger(mended_on) {
    date < mended_on
  } else {
    opened.find_in_ledger(spoiled.space.tablet) is some(listed)
      and explains(listed, spoiled.space, day.of(date))
  }

  if not is_mended { fail Damaged { tablet: spoiled.space.tablet } }
}

// The same for a history, which has looked the node up in the ledger first, and has stopped reading
// where that says. It relies on the node for the days before `used_until`.
pub fn check_for_history(
  edit opened: Archive,
  found: Outline,
  listing: Listed?,
  castle: [u8],
  used_until: day.Day,
) {
  damaged = Damaged { tablet: found.space.tablet }
  if listing is some(listed) {
    has_overrun = found.space.used > listed.counted
    if has_overrun or not explains(listed, found.space, Int(used_until) - 1) { fail damaged }
  } else if found.is_spoiled {
    is_known_in_use = used_until > day.last
    if not may_be_unmended(edit opened, found, castle, is_known_in_use) { fail damaged }
    opened.add_to_tally(found)
  }
}

// An interrupted sitting only carved on nodes that are still in use.
fn may_be_unmended(
  edit opened: Archive,
  spoiled: Outline,
  castle: [u8],
  is_known_in_use: Bool,
) -> Bool {
  opened.register.is_interrupted and (is_known_in_use or opened.is_in_use(spoiled, castle))
}

// Whether the ledger explains the marks after `readable`, on a node that's relied on for every Day
// up to `through`. The reader may have got further than the mender did, through finished leavings.
fn explains(listed: Listed, readable: Space, through: Int) -> Bool {
  through < day.of(listed.retired_on) and listed.counted <= readable.used
}
