// Answers questions about any date, by walking down from the latest root.
import time { Date }
import ./entry { Current, Entry }
import ./node { Link, leaf_level }
import ./register { Register }
import ./stone { Damaged, Stone }
import ./tablet { Level }

pub data Holding { castle: Text, holder: Text, since: Date }

pub type Archive { pub readonly stone: Stone, pub readonly register: Register }

pub fn open(take stone: Stone) -> Archive {
  found = register.find(edit stone)
  Archive { stone, register: found }
}

// Who holds the castle at the end of that day. It reads one tablet at each level of the tree.
pub fn Archive.holding(edit self, castle: Str, date: Date) -> Holding? {
  var link = Link { tablet: try @register.summary.root }
  loop {
    (level, current) = @read_as_of(link, date)
    nearest = current.at_or_before(castle)
    if level == leaf_level {
      return if nearest is some(grant) and grant.castle == castle {
        holding_from(grant)
      } else {
        none
      }
    }

    link = node.child(nearest else fail Damaged { tablet: link.tablet }, level)
  }
}

// Every castle that's held at the end of that day, in order. It only reads the nodes that were in
// use then.
pub fn Archive.realm(edit self, date: Date) -> List<Holding> {
  var holdings = List<Holding>()
  if @register.summary.root is some(root) { @collect(Link { tablet: root }, date, edit holdings) }
  holdings
}

fn Archive.collect(edit self, link: Link, date: Date, edit holdings: List<Holding>) {
  (level, current) = @read_as_of(link, date)
  for found in current.entries {
    if level == leaf_level {
      holdings.push(holding_from(found))
    } else {
      @collect(node.child(found, level), date, edit holdings)
    }
  }
}

fn Archive.read_as_of(edit self, link: Link, date: Date) -> (Level, Current) {
  found = node.read(edit @stone, @register, link, date)
  (found.level, entry.current_on(date, found.history))
}

fn holding_from(grant: Entry) -> Holding {
  :holder(name) = grant.target else panic("only grants are current in a leaf")
  Holding { castle: grant.castle, holder: name, since: grant.date }
}
