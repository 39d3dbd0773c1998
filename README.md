# Chronicle in Stone

`chronicle` records who held each castle on simulated write-once tablets, kept in one file, and
answers questions about any date. It survives a mason who faints partway through any inscription.

Build it with `stet build -o tmp/chronicle`, and put tmp/ on your PATH.

    $ chronicle grant realm.stone 1067-03-01 Dover 'Odo of Bayeux'
    recorded through event 1
    $ chronicle forfeit realm.stone 1082-06-01 Dover --faint-after 50
    chronicle: the mason fainted
    $ chronicle who realm.stone 1090 Dover
    Odo of Bayeux, since 1067-03-01
    $ chronicle forfeit realm.stone 1082-06-01 Dover
    recorded through event 2
    $ chronicle who realm.stone 1090 Dover
    nobody
    $ chronicle who realm.stone 1070 Dover
    Odo of Bayeux, since 1067-03-01, until 1082-06-01
    $ chronicle realm realm.stone 1082-05-31
    Dover	Odo of Bayeux	1067-03-01

An event is acknowledged by the line "recorded through event N". A question takes a date, or a year,
which means its last day. `--faint-after BYTES` makes the mason faint after carving that many bytes.

If the tenure has ended, `who` adds "until", with the date of the castle's first event after the day
that's asked about. That may be a forfeit or any grant, even one to the same holder.

`load` reads events from a file or standard input, one to a line, with tabs between the fields:
`DATE grant CASTLE HOLDER` or `DATE forfeit CASTLE`. Every line has to end in LF or CR LF, even the
last, so that input that was cut off is refused. It acknowledges events 10,000 at a time (`--batch`).

If its file changes, a load stops with exit code 2 before the next batch, and those that it has
acknowledged stay. It goes by the file's size and modification time. So it misses a change that keeps
both: one within a tick of the disk's clock after the change before it, one that puts the time back, or
one made through a memory mapping. Standard input is checked too if it's a file, unless that's partly
read already or open for writing. Then it's treated as a pipe, and read whole before any is recorded.

After a faint, `--skip N` resumes the load by leaving out the input's first N events. For N, take the
count that `status` gives now, less the events that were there before the load began. It's refused
if the input has fewer.

Questions run side by side. A writer waits for those that are under way, and later ones wait for it
(src/turns.stet). A load keeps the stone locked until it ends, so don't ask questions from a script that
reads its acknowledgments. The question waits for the load, and once the pipe is full both wait for good.

    $ chronicle invent 300000 > events.tsv
    $ chronicle load big.stone events.tsv | tail -n 1
    recorded through event 300000
    $ chronicle who big.stone 1300 Alderborough --count-reads
    read 6 tablets
    Geoffrey of Holmcaster, since 1300-09-27, until 1302-02-12
    $ chronicle status big.stone
    events: 300000
    last date: 1485-08-21
    tablets: 200

That load takes about 30 ms, and turns 13 MB of text into 13 MB of stone. Three million events take:

| Castles | Load | Its memory | A lookup | A listing of the realm |
|-|-|-|-|-|
| 2,000 | 0.23 s | 2 MB | 0.4 ms | 0.6 ms |
| 100,000 | 0.6 s | 14 MB | 0.4 ms | 5.5 ms |

Most of a lookup's time goes in starting the program. It reads 4 tablets there, unless the tenure
outlasts its leaf. Then it usually reads 6, and up to about 16 for a tenure of centuries, which takes
a little longer. On the first version's small tablets that's up to about 27, and it has reached 38
after many faints. `status` and the writers read every node that's in use, to look for lost seals. That
adds about 2 ms with 100,000 castles, and 35 ms with three million.

The exit code is 1 for a refused event, date, span, name or `--skip`, 2 for a wrong command line or a
file that can't be used, 3 for a faint, and 4 for damaged stone.

A stone that's created through a symbolic link into another folder doesn't have that folder synced. On
some file systems, a power cut could then lose the whole file.

## Getting the events back
`history` prints each event once, as the line that `load` takes. Lines go by date, then by the
castle's bytes, then in the order recorded. An event has to satisfy all of the options that are given:
- `--from DATE` and `--to DATE` both include their day. A year is its first day in `--from`, and its
  last in `--to`.
- `--castle NAME` keeps that castle's events.
- `--holder NAME` keeps each grant to that holder, and each event that took a castle from him.

If it fails, it prints no events. With no span, castle or holder, it's damage unless the lines number
what `status` counts. The stone is unlocked before any is printed, so a slow reader holds up nobody.

On three million events and 100,000 castles, one castle's history reads 24 tablets, and the year 1300
reads 134. The whole history takes about 2 s, and 300 MB of memory.

**To correct a mistake,** edit the history and load it onto fresh stone. Here 1702 was typed for 1072,
so every later event would be refused:

    $ chronicle grant realm.stone 1702-05-01 York Alan
    recorded through event 3
    $ chronicle history realm.stone > history.tsv
    $ sed 's/^1702-/1072-/' history.tsv | sort -s -k 1,1 > corrected.tsv
    $ chronicle load corrected.stone corrected.tsv
    recorded through event 3
    $ chronicle history corrected.stone --from 1072
    1072-05-01	grant	York	Alan
    1082-06-01	forfeit	Dover

`sort` puts the lines back in date order, and `-s` keeps the order of each day's events.

**Stone that an earlier version began** doesn't keep every event distinct, even those added since. There
`history` gives only each day's outcome, and says so on standard error. That's a castle's last event of
the day, left out if it's a forfeit and nobody held the castle at the end of the day before. The options
apply to that shorter list, and the count isn't checked. Loaded onto fresh stone, it still gives the same
`who` and `realm` answers.

## Lost marks
A command that needs marks that have turned back into blank stone exits with 4. Once a sitting has
closed after a faint, that's so for every date, however many faints there were. These losses go
unnoticed, and can give wrong answers:
- **The latest seals, if what's left could be an interrupted sitting's work.** That costs one sitting,
  which may be a whole batch. If the mason had fainted several times in a row just before it, each of
  those faints can cover for one more lost sitting, on other nodes.
- **More seals than that, to `who` and `history --castle`,** which judge by the few tablets that they
  read. If those hold only what could be the interrupted sittings' work, they miss any others, as when
  each was on another leaf. If no closing seal is left in the register, they only notice two sittings'
  work on one tablet. Every other command exits with 4, unless its answer doesn't depend on the loss.
- **Marks lost from a node that's still in use while a sitting stands interrupted,** even if they were
  lost earlier. They look like its leavings, and the next sitting mends them as such, for good. Outside
  the ledger they're noticed if a whole inscription that counts comes after them.
- **A cut at a fresh register:** one within its first two seals, just before it, or among the
  unsealed tablets that a faint left before it. What's left is what a faint could have left.
- **A node's last inscriptions, lost whole.** That goes unnoticed even without a faint, except by a
  whole `history` that checks its count, and even by that if their seals are lost too. If the node is the
  ledger's, a narrower history can show events that a faint left.

Stone that was begun before there were ledgers has one more: once a faint has been mended there, marks
that any node loses can go unnoticed for dates before the latest mending.

## How it works
- **Tablets** are 65,536 bytes. A chronicle that the first version began has tablets of 4,096, and
  keeps them. Blank stone is zero and no carved byte is, so an unfinished inscription always has a
  blank in it. Each one has a CRC-32C too, to catch damage (src/inscription.stet).
- **The index** is a time-split B-tree with a node on each tablet. A full node's current entries are
  copied to fresh stone, and divided by castle if they'd fill more than five eighths of it. The old
  node goes on serving earlier dates, and the latest root leads to them all (src/scribe.stet).
- **A leaf** on a large tablet names each castle once, and after that refers to it by number. A
  question reads the entries where they lie (src/sheet.stet).
- **The end of a tenure** is its castle's next entry in the same leaf, if that comes before the leaf
  was retired. Otherwise `who` looks the castle up on later days, halving the leaves that it has been
  copied to, until it finds where "since" changes. No stone has to hold anything new (src/citation.stet).
- **A load** parses its usual lines with vector code (src/quick.stet), and finds each castle in a
  hash table rather than by walking the tree (src/castles.stet). Any other line goes the plain way.
- **A sitting** records one event or one batch. It counts once its closing seal is finished, in a
  tablet called a register. Every tablet names the register in use when it was cut, so the latest
  root is found by reading the last tablet and that register (src/register.stet).
- **After a faint,** readers ignore the unsealed inscriptions. The next sitting retires the nodes that
  have them, just as if they were full, which hides them for good (`Scribe.mend`). So a grant that
  faints on its leaf wastes that tablet, and a hundred of those take 6.7 MB.
- **Lost seals** leave inscriptions that look like a faint's. But a sitting has just one stamp, and carves
  nothing before its opening seal, so more stamps than open sittings mean damage (src/audit.stet).
  `status` and the writers look for them on every node that's in use.
- **The ledger** is a second tree, which says where the inscriptions that count end on each spoiled
  node that was retired. A question that meets an unfinished inscription looks its node up there, to
  tell a faint's leavings from lost marks (src/ledger.stet).
- **A history** reads each node that was in use during its span, once (src/survey.stet). A leaf's copies
  have a stamp of their own, so its other entries are the events, as far as the ledger says they count.
  On earlier stone it compares who held each castle from one day to the next (src/outcomes.stet).

src/main.counts tells the compiler which branches are usual, and saves about 3%. After rewriting
the busiest code, take it again with `stet build --profile` on some loads, lookups and listings.

## What's proved
Each proof is about one step, such as searching one node or changing what a writer has in memory. That
a command passes the right values from step to step, and prints what they found, is only tested. So no
command's whole answer is proved. src/meaning.stet says plainly what a node's entries mean, and the
longer lemmas are in src/proofs/.

**Carving**
- The program only ever grows the file, or writes where it has just read the file and found no marks.
  So the rule that nothing is carved over is checked on every write, and that check is proved to
  cover every byte. It relies on nothing else writing in between, which the file's lock sees to.
- Whichever of an inscription's bytes were carved, it reads back as exactly its text if they all
  were, and as unfinished otherwise.
- A sitting carves nodes only between its two seals. The file is synced after the opening seal, before
  the closing one and after it, and only then are the events acknowledged.
- The opening seal makes nothing new count, and the closing one has the sitting's count of events. That
  it names the right root, and that every changed node was carved before it, are only tested.
- Numbers, dates, headings, seals and stamps read back as they were written. So do entries, if their
  names have no tab or newline, and references, if their number fits its two digits.
- Dates as they're carved are in the calendar's order, and each prints as the right date.

**Questions**
- Whatever a tablet holds, these steps can't crash: reading its node for `realm` or to add to it,
  searching its entries for `who`, and making its lines for `realm`. That the rest of a command can't
  crash, and `history` and the search for lost seals in particular, is only tested.
- An entry is only accepted if it has a real date, and names in UTF-8.
- The search of a leaf finds the castle's last entry up to the date, as a plain replay of that leaf
  does. The search of a branch does the same for the nearest castle at or before the one that's wanted.
  Each also finds the day of that castle's next entry, if the node has one, and never makes one up.
- A leaf's lines for `realm` have just the castles that its replay leaves held on that date, once each
  and in order, with the right holder and "since".
- Those two rules assume a well-made leaf: where an entry gives a number for its castle, that's the
  number of the latest entry to name the castle, and that entry's date is no later. That the writer
  makes leaves so is only tested.
- The "since" that `who` finds is never after the day that's asked about, and the "until" is always after
  it. That they and the holder are the right ones, and that "until" isn't left out, is only tested.

**History**
- It never carves, and prints no event until it has gathered them all.
- Of the events that the walk finds, just those that satisfy every option are kept. A span has just the
  dates from `--from` to `--to`, and is refused just if they're the wrong way round. Finding the events,
  and who held the castle before each, is only tested.
- Sorting loses no event. It orders them by date and castle, and otherwise as they were found.
- The line that's made for an event is one that `load` parses as that event, if its names are allowed.
- On stone that keeps every event, a whole history's count is checked against the seal's on every call.

**Recording**
- A load has a plain parser, and a fast vector parser for its usual lines. The plain one accepts just the
  grants and forfeits that are described above. If the vector one accepts a line, the plain one would
  too, with the same fields.
- A line that goes to the plain parser is never recorded unless it ends in a newline.
- The table of castles finds a castle just if it's there, and keeps its name, holder and date.
- In the writer's memory, recording an event changes who holds what as a plain replay does. If the event
  fits in its leaf, it adds one entry there and none elsewhere.
- An event that's out of date order is refused, and so is the forfeit of a castle that nobody holds.
  That's proved within each run of lines that the vector parser has read. It's only tested for the date
  that's carried from one run to the next, for a load's other lines, and for `grant` and `forfeit`.
- When a leaf is retired, each castle that's held there is in one of the copies, with its holder and
  date. That assumes that each leaf's list of its castles is complete. src/leaves.stet is proved to keep
  it so, but that the rest of the writer doesn't disturb it is only tested.
- In the branches that a writer keeps, applying an entry puts it in force and changes no other
  castle's, and a search finds the right entry.
- Dividing a full node's entries loses none, and keeps their order. Each share is within the size limit,
  unless it's a single entry.

## What's only tested
- That the tree as a whole gives the same answers as a plain replay. That includes sending each event
  and question to the right leaf, the pointers that a split makes, copying a branch, carving a draft,
  and which of a tablet's inscriptions count. It's compared with a replay on generated histories, and
  on three million events. On small tablets, the stone is also compared byte for byte with that of the
  plain writer in src/plain.tests.
- That "until" is the date of the castle's next event, and never that of one that a faint lost; that
  `who` gives the same line on a tenure's first and last days; and that on the "until" day it gives
  "nobody" or a tenure that began then. That's tried on generated histories with faints, on each
  version's stone (src/survey.tests), and on tenures that outlast a thousand leaves, whose tablets read
  are counted too (src/citation.tests, test/until.sh).
- That a history has each acknowledged event once and no other, or on earlier stone each day's outcome;
  that a narrower one has just the matching lines; and that loading one gives the same answers and
  history. It's compared with a replay on generated histories with faints (src/survey.tests), after
  each of the faults below, and on three million events (test/history.sh). That script also checks the
  tablets read, and that a slow reader doesn't hold up a writer.
- That a sound node isn't refused as damaged, that the vector parser accepts the usual lines, and that
  a load hands every line to one parser or the other, and only whole lines to the vector parser.
- That a load stops when its file changes, and records nothing that it read afterward.
- What `--skip` leaves out or refuses, and that a byte-order mark at the start changes nothing.
- That finding the root and walking down from it can't crash on forged stone, and that a writer can't
  crash or loop forever. Trees of odd shapes are generated for that (src/forgery.tests).
- That a file that's cut short is reported, even while it's open, and that some other file isn't taken
  for stone.
- That acknowledged events survive, and interrupted ones are wholly present or absent. The tests faint
  at every byte of an event that splits every level of small tablets, at bytes all through one that
  splits a large tablet, and again while mending. They also try kills, torn power cuts, failed syncs
  and commands that run at the same time.
- That a writer is alone, and that no question that arrives after it gets ahead of it (src/stone.tests,
  test/turns.sh).
- That a lookup reads few tablets, and that stone grows in proportion to the history.
- What a faint costs (src/waste.tests). One in the opening seal wastes no tablet, unless the sitting
  needed a fresh register. A later one takes no more stone than finishing would have, and mending cuts
  at most two tablets for each node that was spoiled, and a few more for the branches above and the
  ledger. A lookup reads at most one more tablet for each faint in a row, until a sitting is opened
  again.
- That a byte that's changed to another mark is reported, and never gives a wrong answer.
- That lost marks never change an answer, apart from the losses that are listed above. Marks are
  zeroed in generated histories with many faints (src/damage.tests): on nodes, also while a sitting stands
  interrupted, in the registers from any seal on, and in the ledger itself.
- That no run of faints and power cuts is taken for lost seals (src/audit.tests), and that a blank file
  of any length stays blank stone, whichever versions faint in its first seal (src/register.tests).
- That stone that an earlier version began is still read, and carved byte for byte as the last one did.
