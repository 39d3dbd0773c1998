# Chronicle in Stone

`chronicle` records who was granted each castle and who forfeited it, and tells you who held any castle
on any date. It keeps these events in one file, called the *stone*, which simulates tablets that can be
carved only once. The *mason* who carves them may *faint* at any moment, as a computer may crash. Every
event that was acknowledged survives that, and an interrupted one is wholly present or wholly absent.

## Recording events and asking about them
Build the program, and put it on your PATH:

    stet build -o tmp/chronicle && export PATH="$PWD/tmp:$PATH"

Then try this in an empty folder. `--faint-after 50` makes the mason faint after carving 50 bytes.

    $ chronicle grant realm.stone 1067-03-01 Dover 'Odo of Bayeux'
    recorded through event 1
    $ chronicle forfeit realm.stone 1082-06-01 Dover --faint-after 50
    chronicle: the mason fainted
    $ chronicle who realm.stone 1090 Dover
    Odo of Bayeux, since 1067-03-01
    $ chronicle forfeit realm.stone 1082-06-01 Dover
    recorded through event 2
    $ chronicle who realm.stone 1090 Dover
    nobody
    $ chronicle who realm.stone 1070 Dover
    Odo of Bayeux, since 1067-03-01, until 1082-06-01
    $ chronicle realm realm.stone 1082-05-31
    Dover	Odo of Bayeux	1067-03-01

The line "recorded through event N" acknowledges an event. Events have to be recorded in date order,
and forfeiting a castle that nobody holds is refused, since that's most likely a misspelling.

`who` looks up one castle, and `realm` lists every castle that was held. Each takes a date, or a year,
which means its last day. "until" is the date of the castle's next event, which may be a forfeit or any
grant, even one to the same holder.

Dates are Gregorian, even before 1582, in the years 0 to 9999. A name is 1 to 255 bytes of UTF-8, with
no ASCII control characters and no space at either end.

The exit code is 1 for a refused event, date, span, name or `--skip`, 2 for a wrong command line or a
file that can't be used, 3 for a faint, and 4 for damaged stone.

## What's proved and what's only tested
Each proof is about one step, so no command's whole answer is proved. A *plain replay* just goes
through the events in order. These things are proved:
- Before each write, the program checks that nothing is carved there, and the check covers every byte.
  It relies on the file's lock to keep other writers away.
- A piece of carving reads back exactly if all of its bytes were carved, and as unfinished otherwise.
- Events are acknowledged only after the step that marks them as finished, and a sync of the file.
- Searching one tablet's events for `who`, or listing them for `realm`, can't crash. It agrees with a
  plain replay of those events, provided that the tablet was well made, which is only tested.
- The "since" that `who` finds is never after the day that you ask about, and the "until" is always
  after it.
- `history` never carves, and prints no event until it has gathered them all. Of those that it finds,
  it keeps just the ones that satisfy your options, and sorting them loses none.
- A load's plain parser accepts just the grants and forfeits that are described below. Its fast parser
  accepts only lines that the plain one would, and reads them the same way.
- In the program's memory, recording an event changes who holds what just as a plain replay does.

Everything else is only tested, and in particular these things:
- The answers of `who`, `realm` and `history` match a plain replay. They're compared on generated
  histories with faints, on each version's stone, and on three million events.
- Acknowledged events survive faints, kills, power cuts and failed syncs, and interrupted ones are
  wholly present or absent.
- Damage is reported, and doesn't change an answer, apart from the losses that are listed below. A
  forged file doesn't make a whole command crash or run for ever.
- An event that's out of order is refused, and so is the forfeit of a castle that nobody holds. A load
  stops when its file changes, and resumes rightly with `--skip`.
- Commands that run at the same time take their turns.
- A lookup reads few tablets, a faint wastes few, and the stone grows in proportion to the history.
- Stone that an earlier version began is still read, and is carved just as that version carved it.

`stet prove --list-claims` prints every claim in full, and `stet test --scripts` runs the tests.

## Loading many events
`load` reads events from a file or standard input, one to a line, with tabs between the fields:
`DATE grant CASTLE HOLDER` or `DATE forfeit CASTLE`. Every line has to end in LF or CR LF, even the
last, so that input that was cut off is refused. It acknowledges events in batches of 10,000, which
`--batch` changes. Here `invent` makes some up:

    $ chronicle invent 300000 > events.tsv
    $ chronicle load big.stone events.tsv | tail -n 1
    recorded through event 300000
    $ chronicle who big.stone 1300 Alderborough --count-reads
    read 6 tablets
    Geoffrey of Holmcaster, since 1300-09-27, until 1302-02-12
    $ chronicle status big.stone
    events: 300000
    last date: 1485-08-21
    tablets: 200

After a faint, `--skip N` resumes the load by leaving out the input's first N events. For N, take the
count that `status` gives now, less the events that were there before the load began. It's refused if
the input has fewer, but it isn't checked against the stone, so that it can also step over a bad line.

## Getting the events back
`history` prints each event once, as the line that `load` takes. Lines go by date, then by the
castle's bytes, then in the order recorded. An event has to satisfy all of the options that are given:
- `--from DATE` and `--to DATE` both include their day. A year is its first day in `--from`, and its
  last in `--to`.
- `--castle NAME` keeps that castle's events.
- `--holder NAME` keeps each grant to that holder, and each event that took a castle from him.

If it fails, it prints no events. With none of those options, it reports damage unless it finds as
many events as `status` counts.

### Correcting a mistake
Nothing on stone can be changed, so edit the history and load it onto fresh stone. Here 1702 was typed
for 1072, so every later event would be refused:

    $ chronicle grant realm.stone 1702-05-01 York Alan
    recorded through event 3
    $ chronicle history realm.stone > history.tsv
    $ sed 's/^1702-/1072-/' history.tsv | sort -s -k 1,1 > corrected.tsv
    $ chronicle load corrected.stone corrected.tsv
    recorded through event 3
    $ chronicle history corrected.stone --from 1072
    1072-05-01	grant	York	Alan
    1082-06-01	forfeit	Dover

`sort` puts the lines back in date order, and `-s` keeps the order of each day's events.

## How the stone works
The limits below use these words.
- The stone is divided into *tablets* of 64 KB. Blank stone is zeros, and a carved byte is a *mark*.
  What the mason carves in one go is an *inscription*, and each has a checksum.
- Events are kept in a time-split B-tree, which has one *node* on each tablet. The *leaves* hold the
  events, and the *branches* lead to them. A node is *in use* until it's full. Then it's *retired*: its
  current entries are copied to fresh tablets, and it goes on serving earlier dates.
- A *sitting* records one event or one batch. It begins with an opening *seal* and ends with a closing
  one, which are inscriptions on a tablet called a *register*. It counts once that's finished.
- A faint leaves its sitting *interrupted*, and may leave marks that don't count on some nodes. The next
  sitting *mends* those *leavings*, by retiring the nodes. It lists them in the *ledger*, a second tree,
  so that a question can tell their leavings from damage.

## Limits
### Time and space
Loading 300,000 events takes about 30 ms, and turns 13 MB of text into 13 MB of stone. Three million take:

| Castles | Load | Its memory | A lookup | A listing of the realm |
|-|-|-|-|-|
| 2,000 | 0.23 s | 2 MB | 0.4 ms | 0.6 ms |
| 100,000 | 0.6 s | 14 MB | 0.4 ms | 5.5 ms |

- A lookup reads 4 tablets there, unless the tenure outlasts its leaf. Then it usually reads 6, and up to
  about 16 for a tenure of centuries. On the 4 KB tablets that the first version used, that's up to about
  27, and it has reached 38 after many faints.
- `status`, `grant`, `forfeit` and `load` first read every node that's in use, to look for lost seals.
  That adds about 2 ms with 100,000 castles, and 35 ms with three million.
- `history` keeps its answer in memory. For three million events and 100,000 castles, the whole of it takes
  about 2 s and 300 MB. One castle's history reads 24 tablets, and the year 1300 reads 134.
- A load from a pipe reads all of it into memory before it records anything.
- A faint wastes each node that its sitting had carved on, so a hundred grants that faint take 6.7 MB.
  The next write has to copy those nodes, and a mason who always faints before finishing that gets nowhere.

### Files and other commands
- Questions run side by side. A command that records waits for those that are under way, and later ones
  wait for it. A slow reader of a history holds up nobody.
- A load keeps the stone locked until it ends, so don't ask questions from a script that reads its
  acknowledgments. The question waits for the load, and once the pipe is full both wait for good.
- If its file changes, a load stops with exit code 2 before the next batch, and those that it has
  acknowledged stay. It goes by the file's size and modification time. So it misses a change that keeps
  both: one within a tick of the disk's clock after the change before it, one that puts the time back, or
  one made through a memory mapping. Standard input is checked too if it's a file, unless that's partly
  read already or open for writing. Then it's treated as a pipe.
- A stone that's created through a symbolic link into another folder doesn't have that folder synced. On
  some file systems, a power cut could then lose the whole file.

### Stone that an earlier version began
Such stone doesn't keep every event distinct, even those added since. There `history` gives only each
day's outcome, and says so on standard error. That's a castle's last event of the day, left out if it's
a forfeit and nobody held the castle at the end of the day before. The options apply to that shorter
list, and the count isn't checked. Loaded onto fresh stone, it still gives the same `who` and `realm`
answers.

### Lost marks
A command that needs marks that have turned back into blank stone exits with 4. Once a sitting has
closed after a faint, that's so for every date, however many faints there were. But these losses go
unnoticed, and can give wrong answers:
- **The latest seals can be lost, if what's left could be an interrupted sitting's work.** That costs one
  sitting, which may be a whole batch. If the mason had fainted several times in a row just before it,
  each of those faints can cover for one more lost sitting, on other nodes.
- **`who` and `history --castle` can miss more lost seals than that,** since they judge by the few tablets
  that they read. If those hold only what could be the interrupted sittings' work, they miss any others,
  as when each was on another leaf. If no closing seal is left in the register, they only notice two
  sittings' work on one tablet. Every other command exits with 4, unless its answer doesn't depend on
  the loss.
- **A node that's still in use can lose marks while a sitting stands interrupted,** or before it. They look
  like its leavings, and the next sitting mends them as such, for good. Outside the ledger they're noticed
  if a whole inscription that counts comes after them.
- **The file can be cut short at a fresh register:** within its first two seals, just before it, or among
  the tablets that an interrupted sitting added before it. What's left is what a faint could have left.
- **A node can lose its last inscriptions whole,** even without a faint. Only a whole `history` that checks
  its count notices that, and not even that if their seals are lost too. If the node is the ledger's, a
  narrower history can show events that a faint left.
- **Stone that was begun before there were ledgers has one more gap.** Once a faint has been mended there,
  marks that any node loses can go unnoticed for dates before the latest mending.

## Changing the program
NOTES.md has the rules that a change has to keep, and AGENTS.md says where to find things in the code.
