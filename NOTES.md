# Notes

## Rules that must always hold
1. Nothing that's carved is ever carved over.
2. An event that was acknowledged is never lost, wherever the mason faints afterward.
3. An interrupted event is wholly present or wholly absent. One that's absent never comes back.
4. Every answer, for any castle and date, is the one that a plain replay of the events gives. So `who`
   gives the same line for every day from "since" to the day before "until", and on the "until" day it
   gives "nobody", or a tenure that began that day. It leaves "until" out only if nobody held the
   castle, or the tenure still stands after the last event.
5. A lookup reads only a few tablets, however long the history is. When `who` seeks "until", a count
   that grows with the logarithm of the history is a few. The tablets that a narrower `history` reads
   follow its span and its castle. Faints count as history, here and in the next rule.
6. The stone that's used grows in proportion to the history.
7. What a faint or a power cut leaves is never damage. Apart from the limits that README.md lists, lost
   marks never give a wrong answer or count with exit code 0, and a writer that's refused for them
   carves nothing. Until a faint is mended, only a node that's still in use can pass as holding its
   leavings. Once it's mended, it never makes damage harder to notice, unless an earlier version began
   the stone.
8. A load never records an event from a line whose end it hasn't seen, or that it read after its input
   file changed. README.md gives the limit.
9. Unless an earlier version began the stone, its history has every acknowledged event exactly once,
   and none that doesn't count, whatever splits and faints there were. On any stone, a narrower history
   has just the matching lines of the whole one, in the same order.
10. Loading any stone's whole history onto fresh stone gives the same `who` and `realm` answers for
    every date, and the same history.
11. A history that's refused or meets damage prints no events. It's that of one moment, and it carves
    nothing.
12. A writer waits only for the commands that were under way when it arrived, and for other writers. A
    slow reader of a history doesn't keep it waiting. Questions run side by side, and need only
    permission to read. No two versions carve at once.

## Other rules
### Events and answers
- A day means its end, after all of that day's events, which take effect in the order they were
  recorded. In `--from` it means its start.
- Granting a castle that's held passes it to the new holder. Granting it to its present holder is
  recorded too, and restarts the "since" date.
- Names are compared and sorted by their bytes, so "dover" isn't "Dover".
- A span of all the dates there are, as in `--from 0 --to 9999`, is no span, so the count is checked.

### Loads
- A batch is wholly present or wholly absent. A load stops at its first bad line, after recording the
  events before it. Empty lines are ignored, and don't count toward `--skip`.
- A line that `--skip` leaves out isn't examined, so it counts as an event even with no newline.
- A load ignores one byte-order mark at the very start of its input. Anywhere else it's just a
  character, so it's refused before a date, and kept in a name.
- A file is read as the load goes, so if reading it fails partway, the batches that were acknowledged stay.
- Adding to a load's file is a change too, and the batch that's under way is dropped whole. Renaming
  another file over it isn't, and the load goes on with the one that it opened.

### The stone's file, and earlier versions
- `grant`, `forfeit` and `load` create the stone's file if it's missing, even if they then record
  nothing, and a question doesn't. They refuse a file that isn't a chronicle, and leave it as it was. One
  that holds only zeros is blank stone.
- On fresh stone even one event takes two tablets, which is 128 KB. A blank file whose size isn't a
  multiple of 64 KB, such as one of 1,000,000 zeros, gets tablets of 4 KB, which load more slowly.
- A stone keeps the size of tablets and the version that it was begun in, so that version can still use
  it. It never gets a ledger if that version had none. Earlier versions report newer stone as damaged.
- A version has begun a stone once its first opening seal is finished. From then on `history` says
  that only each day's outcome is given, if that was an earlier version, even when no line matches.
- The ledger takes a tablet once a faint has spoiled a node other than the root. Its root has to lie
  in the file's first 2^28 tablets, which is 16 TiB.

### Taking turns
- A question waits for the writers that were waiting when it arrived, even one that's been stopped.
  Who came first goes by the machine's clock, so setting it back can let a question ahead.
- An earlier version doesn't queue, so its questions can still keep a writer waiting. Nor does any
  command where the file's lock is one on its bytes, as on NFS or a Mac, or bytes can't be locked.

### Faints and damage
- A faint, a kill or a power cut leaves each byte either carved or still blank, in any combination.
  A byte that's carved wrongly is damage, which is reported and not repaired.
- A file that has lost any part of a tablet that its latest seal counts is damaged. A command that
  finds its stone shrinking while it runs stops with exit code 2.
- A faint wastes the register too, if its sitting had cut a tablet. A faint in the opening seal wastes
  no tablet, unless the sitting needed a fresh register. A later one takes no more stone than finishing
  would have, and mending cuts at most two tablets for each node that was spoiled, and a few more for
  the branches above and the ledger.
- `who` relies on the stone as far as "until", or to its end if the tenure still stands. So damage to
  later history can give exit 4, unless the answer is "nobody".
- Damage to a branch that's in use stops `status` and every writer, and so does damage to such a leaf's
  heading or last inscription. Other damage to a leaf that isn't the root only stops the writers that
  need it, which after a faint is all of them.
- On stone that keeps every event, `history` looks up each node that it reads in the ledger, so a
  damaged ledger can stop it whatever its span.

### Tablets that are read
- `status` and every writer also read any tablet that the latest seal doesn't count. So do `realm`, and
  `history` without `--castle`, if they ask about the last event's date or later.
- A question about a date before a mending searches the ledger for each spoiled node that it meets.
  That's one tablet, or two once a few thousand nodes have been spoiled. No question, even a history,
  reads any of the ledger's tablets twice.
- While a sitting stands interrupted, a question about an earlier date that meets a spoiled node also
  reads the branches that are now above its castles, once each, to see whether it's still in use.
- Until a later sitting has carved its opening seal, a lookup also reads any unfinished tablets at the
  file's end. A faint adds at most one, and a power cut at most those that its sitting had cut. If there
  are none, but an interrupted sitting has cut several tablets, it reads the first of those instead.
- Nodes are never merged, so listing a realm that has shrunk reads as many tablets as it did before.
