# Chronicle in Stone

`chronicle` records who held each castle on simulated write-once tablets, kept in one file, and
answers questions about any date. It survives a mason who faints partway through any inscription.

Build it with `stet build -o tmp/chronicle`, and put tmp/ on your PATH.

    $ chronicle grant realm.stone 1067-03-01 Dover 'Odo of Bayeux'
    recorded through event 1
    $ chronicle forfeit realm.stone 1082-06-01 Dover --faint-after 50
    chronicle: the mason fainted
    $ chronicle who realm.stone 1090 Dover
    Odo of Bayeux, since 1067-03-01
    $ chronicle forfeit realm.stone 1082-06-01 Dover
    recorded through event 2
    $ chronicle who realm.stone 1090 Dover
    nobody
    $ chronicle realm realm.stone 1082-05-31
    Dover	Odo of Bayeux	1067-03-01

An event is acknowledged by the line "recorded through event N". A question takes a date, or a year,
which means its last day. `--faint-after BYTES` makes the mason faint after carving that many bytes.

`load` reads events from a file or standard input, one to a line, with tabs between the fields:
`DATE grant CASTLE HOLDER` or `DATE forfeit CASTLE`. It acknowledges them 10,000 at a time
(`--batch`). After a faint, `status` says how many events there are, and `--skip N` resumes the load.

    $ chronicle invent 300000 > events.tsv
    $ chronicle load big.stone events.tsv | tail -n 1
    recorded through event 300000
    $ chronicle who big.stone 1300 Alderborough --count-reads
    read 4 tablets
    Geoffrey of Holmcaster, since 1300-09-27
    $ chronicle status big.stone
    events: 300000
    last date: 1485-08-21
    tablets: 200

That load takes about 30 ms, and turns 13 MB of text into 13 MB of stone. Three million events take:

| Castles | Load | Its memory | A lookup | A listing of the realm |
|-|-|-|-|-|
| 2,000 | 0.23 s | 2 MB | 0.4 ms | 0.6 ms |
| 100,000 | 0.6 s | 14 MB | 0.4 ms | 5.5 ms |

Most of a lookup's time goes in starting the program.

The exit code is 1 for a refused event, date or name, 2 for a wrong command line or a file that can't
be used, 3 for a faint, and 4 for damaged stone.

## How it works
- **Tablets** are 65,536 bytes. A chronicle that an earlier version began has tablets of 4,096, and
  keeps them. Blank stone is zero and no carved byte is, so an unfinished inscription always has a
  blank in it. Each one has a CRC-32C too, to catch damage (src/inscription.stet).
- **The index** is a time-split B-tree with a node on each tablet. A full node's current entries are
  copied to fresh stone, and divided by castle if they'd fill more than five eighths of it. The old
  node goes on serving earlier dates, and the latest root leads to them all (src/scribe.stet).
- **A leaf** on a large tablet names each castle once, and after that refers to it by number. A
  question reads the entries where they lie (src/sheet.stet).
- **A load** parses its usual lines with vector code (src/quick.stet), and finds each castle in a
  hash table rather than by walking the tree (src/castles.stet). Any other line goes the plain way.
- **A sitting** records one event or one batch. It counts once its closing seal is finished, in a
  tablet called a register. Every tablet names the register in use when it was cut, so the latest
  root is found by reading the last tablet and that register (src/register.stet).
- **After a faint,** readers ignore the unsealed inscriptions. The next sitting retires the nodes that
  have them, just as if they were full, which hides them for good (`Scribe.mend`).

src/main.counts tells the compiler which branches are usual, and saves about 3%. After rewriting
the busiest code, take it again with `stet build --profile` on some loads, lookups and listings.

## What's proved
- The program only ever grows the file, or writes where it has just looked for marks and found none.
  So the rule that nothing is carved over is checked on every write.
- Whichever of an inscription's bytes were carved, it reads back as exactly its text if they all
  were, and as unfinished otherwise. Decoding an inscription can't crash on any bytes.
- A sitting carves its nodes between its two seals. The file is synced after the opening seal, before
  the closing one and after it, and only then are the events acknowledged.
- In the branches that a writer keeps, applying an entry puts it in force and changes no other
  castle's, and a search finds the right entry.
- The shares that a full node's entries are divided into lose none, keep their order, and are within
  the limit if they have two or more entries. Copying them to fresh stone is only tested.

## What's only tested
- That the tree as a whole gives the same answers as a plain replay. It's compared with one on
  generated histories, and on three million events.
- That the fast code for leaves, questions and loads does what the plain code does. On small
  tablets, the stone is compared byte for byte with that of the plain writer in src/plain.tests.
- That reading a node's entries can't crash, whatever they hold.
- That acknowledged events survive, and interrupted ones are wholly present or absent. The tests faint
  at every byte of an event that splits every level of small tablets, at bytes all through one that
  splits a large tablet, and again while mending. They also try kills, torn power cuts, failed syncs
  and commands that run at the same time.
- That a lookup reads few tablets, and that stone grows in proportion to the history.
- That a byte that's changed to another mark is reported, and never gives a wrong answer. Damage that
  turns marks back into blank stone can look like a faint, and isn't always noticed.
