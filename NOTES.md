# Notes

## Open questions about the spec
- **What does a year by itself mean?** A castle can change hands within a year. Here a year means
  its last day, and a day means its end, after all of that day's events.
- **How long may a name be?** The spec gives no limit, but several entries have to fit on a tablet.
  Here it's 255 bytes.
- **What does a faint leave behind?** Here each byte is either carved or still blank, in any
  combination. That covers a killed program and a power cut too. A byte that's carved wrongly counts
  as damage, which is reported and not repaired.
- **How large may a tablet be?** The spec leaves it to the builder. Fresh stone has tablets of 64 KB,
  so even one event takes 128 KB, and a faint wastes 64 KB for each node that it touched. The next
  sitting has to copy those nodes, so a mason who always faints before finishing that gets nowhere,
  and wastes more stone each time.
- **Do faints count as history?** Rules 5 and 6 only hold if they do. A hundred grants that each faint
  on their leaf take 6.7 MB. A mason who faints within 53 bytes a hundred times in a row, while a fresh
  tablet is needed, makes a lookup read a hundred more tablets until a sitting is opened. Avoiding
  either would take a new layout on the stone.
- **Must lost marks always be noticed?** Here they pass for a faint wherever one could have been, and
  the answers then leave out acknowledged events with no warning. That's so of a zeroed byte in the
  latest seal, in any node while the last sitting stands interrupted, or in any node for dates before
  the latest mending. It's so too of a file that's cut off just before a fresh register or within its
  first two seals. Noticing them all would take a new layout, and a count that's kept outside the file.
- **Should a load's last line have to end in a newline?** Here it needn't. So if the input is cut off
  partway through a name, the shortened name is carved for good.
- **Should a load work out where to resume?** Here the user does, and `--skip` isn't checked against
  the stone. Too large a number silently leaves out events, even all of them.
- **May a load keep the lock between batches?** Here it does. So a script that asks a question for
  each acknowledgment waits until the load ends, and both wait for good once the pipe between them is
  full, which takes a few thousand batches. Letting go would let another writer in mid-load.

## Rules that must always hold
1. Nothing that's carved is ever carved over.
2. An event that was acknowledged is never lost, wherever the mason faints afterward.
3. An interrupted event is wholly present or wholly absent. One that's absent never comes back.
4. Every answer, for any castle and date, is the one that a plain replay of the events gives.
5. A lookup reads only a few tablets, however long the history is.
6. The stone that's used grows in proportion to the history.

## Other rules
- Events on the same day take effect in the order they were recorded.
- Granting a castle that's held passes it to the new holder. Granting it to its present holder is
  recorded too, and restarts the "since" date.
- Forfeiting a castle that nobody holds is refused, since it's most likely a misspelling.
- Dates are Gregorian, even before 1582, in the years 0 to 9999.
- A name is UTF-8 and isn't empty. It has no ASCII control characters, and no space at either end.
  Names are compared and sorted by their bytes, so "dover" isn't "Dover".
- A batch of a load is wholly present or wholly absent. A load stops at its first bad line, after
  recording the events before it. Empty lines are ignored, and don't count toward `--skip`.
- A load refuses a byte-order mark, as a bad date on line 1.
- A load from a pipe reads all of it into memory before it records anything. A file is read as the
  load goes, so if reading it fails partway, the batches that were acknowledged stay.
- `grant`, `forfeit` and `load` create the stone's file if it's missing, even if they then record
  nothing. They refuse a file that isn't a chronicle. One that holds only zeros is blank stone.
- Stone that was begun with tablets of 4 KB keeps them, and loads more slowly. Versions that only
  knew those tablets report newer stone as damaged.
- A command waits while another is carving the same stone.
- A file that has lost any part of a tablet that its latest seal counts is damaged. A command that
  finds its stone shrinking while it runs stops with exit code 2.
- Each faint wastes the nodes that its sitting had carved on, and the register too if the sitting had
  cut a tablet. The next write reads every node that's in use, once, to find them.
- Until a later sitting has carved its opening seal, a lookup also reads any unfinished tablets at the
  file's end. A faint adds at most one, and a power cut at most those that its sitting had cut.
- Nodes are never merged, so listing a realm that has shrunk reads as many tablets as it did before.
