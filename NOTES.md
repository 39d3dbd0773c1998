# Notes

## Rules that must always hold
1. Nothing that's carved is ever carved over.
2. An event that was acknowledged is never lost, wherever the mason faints afterward.
3. An interrupted event is wholly present or wholly absent. One that's absent never comes back.
4. Every answer, for any castle and date, is the one that a plain replay of the events gives. So `who`
   gives the same line for every day from "since" to the day before "until", and on the "until" day it
   gives "nobody", or a tenure that began that day. It leaves "until" out only if nobody held the
   castle, or the tenure still stands after the last event.
5. A lookup reads only a few tablets, however long the history is. When `who` seeks "until", a count
   that grows with the logarithm of the history is a few. The tablets that a narrower `history` reads
   follow its span and its castle. Faints count as history, here and in the next rule.
6. The stone that's used grows in proportion to the history.
7. What a faint or a power cut leaves is never damage. Apart from the limits that README.md lists, lost
   marks never give a wrong answer or count with exit code 0, and a writer that's refused for them
   carves nothing. Until a faint is mended, only a node that's still in use can pass as holding its
   leavings. Once it's mended, it never makes damage harder to notice, unless an earlier version began
   the stone.
8. A load never records an event from a line whose end it hasn't seen, or that it read after its input
   file changed. README.md gives the limit.
9. Unless an earlier version began the stone, its history has every acknowledged event exactly once,
   and none that doesn't count, whatever splits and faints there were. On any stone, a narrower history
   has just the matching lines of the whole one, in the same order.
10. Loading any stone's whole history onto fresh stone gives the same `who` and `realm` answers for
    every date, and the same history.
11. A history that's refused or meets damage prints no events. It's that of one moment, and it carves
    nothing.
12. A writer waits only for the commands that were under way when it arrived, and for other writers. A
    slow reader of a history doesn't keep it waiting. Questions run side by side, and need only
    permission to read. No two versions carve at once.

## Other rules
- A year by itself means its last day, and a day means its end, after all of that day's events. In
  `--from` they mean the start instead.
- Events on the same day take effect in the order they were recorded.
- Granting a castle that's held passes it to the new holder. Granting it to its present holder is
  recorded too, and restarts the "since" date.
- `who` relies on the stone as far as "until", or to its end if the tenure still stands. So damage to
  later history can give exit 4, unless the answer is "nobody".
- Forfeiting a castle that nobody holds is refused, since it's most likely a misspelling.
- Dates are Gregorian, even before 1582, in the years 0 to 9999.
- A name is 1 to 255 bytes of UTF-8. It has no ASCII control characters, and no space at either end.
  Names are compared and sorted by their bytes, so "dover" isn't "Dover".
- A batch of a load is wholly present or wholly absent. A load stops at its first bad line, after
  recording the events before it. Empty lines are ignored, and don't count toward `--skip`.
- A line that `--skip` leaves out isn't examined, so it counts as an event even with no newline. The
  number isn't checked against the stone, since it also serves to step over a bad line.
- A load ignores one byte-order mark at the very start of its input. Anywhere else it's just a
  character, so it's refused before a date, and kept in a name.
- A load from a pipe reads all of it into memory before it records anything. A file is read as the
  load goes, so if reading it fails partway, the batches that were acknowledged stay.
- Adding to a load's file is a change too, and the batch that's under way is dropped whole. Renaming
  another file over it isn't, and the load goes on with the one that it opened.
- `grant`, `forfeit` and `load` create the stone's file if it's missing, even if they then record
  nothing. They refuse a file that isn't a chronicle. One that holds only zeros is blank stone.
- Fresh stone has tablets of 64 KB, so even one event takes 128 KB. Stone that was begun with tablets
  of 4 KB keeps them, and loads more slowly. A blank file whose size isn't a multiple of 64 KB gets
  those too, as one of 1,000,000 zeros does.
- Stone that an earlier version began keeps its layout, so that version can still use it. Such
  stone never keeps every event distinct, and never gets a ledger if that version had none. Earlier
  versions report newer stone as damaged.
- A version has begun a stone once its first opening seal is finished. From then on `history` says
  that only each day's outcome is given, if that was an earlier version, even when no line matches.
- `history` keeps its answer in memory. A writer waits while it's read from the stone, but not while
  it's printed.
- A span of all the dates there are, as in `--from 0 --to 9999`, is no span, so the count is checked.
- A command waits while another is carving the same stone. A load keeps the lock between batches.
- A question also waits for the writers that were waiting when it arrived, even one that's been
  stopped. Who came first goes by the machine's clock, so setting it back can let a question ahead.
- An earlier version doesn't queue, so its questions can still keep a writer waiting. Nor does any
  command where the file's lock is one on its bytes, as on NFS or a Mac, or bytes can't be locked.
- A faint, a kill or a power cut leaves each byte either carved or still blank, in any combination.
  A byte that's carved wrongly is damage, which is reported and not repaired.
- A file that has lost any part of a tablet that its latest seal counts is damaged. A command that
  finds its stone shrinking while it runs stops with exit code 2.
- Each faint wastes the nodes that its sitting had carved on, and the register too if the sitting had
  cut a tablet. The next write has to copy those nodes, so a mason who always faints before finishing
  that gets nowhere, and wastes more stone.
- `status` and every writer first read each node that's in use, and any tablet that the latest seal
  doesn't count, to look for sittings whose seals are lost. Damage to a branch that's in use stops them,
  and so does damage to such a leaf's heading or last inscription. Other damage to a leaf that isn't the
  root only stops the writers that need it, which after a faint is all of them.
- `realm`, and `history` without `--castle`, also read the tablets that the latest seal doesn't count, if
  they ask about the last event's date or later.
- The ledger takes a tablet once a faint has spoiled a node other than the root. Its root has to lie
  in the file's first 2^28 tablets, which is 16 TiB.
- A question about a date before a mending also searches the ledger for each spoiled node that it
  meets. That's one tablet, or two once a few thousand nodes have been spoiled, and none is read twice.
- While a sitting stands interrupted, a question about an earlier date that meets a spoiled node also
  reads the branches that are now above its castles, once each, to see whether it's still in use.
- On stone that keeps every event, `history` looks up each node that it reads in the ledger, so a
  damaged ledger can stop it whatever its span. It reads none of the ledger's tablets twice.
- Until a later sitting has carved its opening seal, a lookup also reads any unfinished tablets at the
  file's end. A faint adds at most one, and a power cut at most those that its sitting had cut. If there
  are none, but an interrupted sitting has cut several tablets, it reads the first of those instead.
- Nodes are never merged, so listing a realm that has shrunk reads as many tablets as it did before.
