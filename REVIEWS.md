# Reviews

## 2027-01-07, at b7d6984
Two bugs. No answer was wrong on undamaged stone that had an event on it.

### Bugs, worst first
**1. One zeroed block of a register loses many acknowledged events, for good, with exit 0.**

    for y in $(seq 1001 1100); do chronicle grant s.stone $y-01-01 Dover H$y; done
    dd if=/dev/zero of=s.stone bs=4096 seek=1 count=1 conv=notrunc
    chronicle who s.stone 1100 Dover

- Right: exit 4, or "H1100, since 1100-01-01". README.md says that a command that needs lost marks exits
  with 4. Its exception for the latest seal costs just "its sitting", which here is one event. The mason
  never fainted, the file wasn't cut, and all 100 grants are still on their leaf.
- Seen: "H1061, since 1061-01-01", and exit 0. 39 sittings are gone. `realm` agrees, a whole `history`
  prints 61 lines and passes its count, and `status` says only that "the last sitting was interrupted".
  The next `grant` says "recorded through event 62", and after that nothing shows the loss.
- It depends on where the zeros begin. From byte 4,608 or 6,144 up to 8,192, 31 or 8 events go the same
  way. From 5,120 or 5,632, `who` exits with 4, but `status` counts 77 or 85 events with no warning. That
  count is the one that `--skip` is worked out from.

**2. A faint in the first sitting can leave blank stone "damaged" for good.** It's rare, and no event is lost.

    truncate -s 60K z.stone
    chronicle grant z.stone 1066-01-01 Dover Odo --faint-after 5
    chronicle grant z.stone 1066-01-01 Dover Odo

- Right: "recorded through event 1". NOTES.md says that a file of zeros is blank stone, and that what a
  faint leaves is never damage (rule 7).
- Seen: exit 4, "tablet 0 is damaged, or this isn't a chronicle", and `who` and `status` say the same.
  124K does it too, and so do 16 such faints in a row by the first version. 4K, 56K and 64K are fine.
- Also, a file of 1,000,000 zeros gets tablets of 4 KB, though NOTES.md says that fresh stone has 64 KB.

### Known gaps, for the owner to decide
README.md or NOTES.md admits each of these. Each was tried, and could hurt a user.
- **A leaf's last inscription, lost whole.** Grant Dover to Odo, forfeit it in 1082, and zero the forfeit's
  22 bytes. `who` gives Odo for 1090, and leaves out "until" for 1070. `history --castle Dover` lacks the
  forfeit. All exit with 0, and only a whole `history` notices.
- **A mark lost while a sitting stands interrupted.** One zeroed byte turns Odo into "nobody", and the next
  grant makes that permanent. From then on a whole `history` exits with 4, so the events that are left
  can't be copied to fresh stone in the way that README.md describes.
- **The ledger's last inscription, lost whole.** `history --castle York` shows a grant that fainted and
  was never acknowledged, with exit 0.
- **A cut just before a fresh register.** A load fainted at 10,000 events, and was resumed to 30,000. Cut
  back to its size at the faint, the stone answers from the first 10,000, with exit 0.
- **Stone from before the ledger.** After one mended faint, one zeroed byte turns a holder into "nobody".
- **A wrong `--skip`.** With one earlier event on the stone, passing the count from `status` as it stands
  drops one of the input's events, with exit 0.
- **A script that runs `status` for each acknowledgment** of `load --batch 1` hangs, and so does the load.
- **A mason who keeps fainting while mending** records nothing and wastes stone, until he has the strength
  to finish.

### What else was tried
- About 790 random histories through the built program, against a separate replay: `who` with "until",
  `realm`, and `history` with every option. They had faints, torn sectors, CR LF, long and accented names,
  long shared prefixes and crowded days. They were on both sizes of tablet, and on stone that builds of
  three earlier versions began and added to. All matched. The most that a `who` read was 32 small tablets.
- Up to three million events: nearly all on new castles, all on one day, with the longest names in reverse
  order, with a realm that empties, and with a tenure of 6,000 years. Every history matched its input. The
  slowest load took 11 s, for three million castles.
- Six writers at once, with faints and readers; a stone replaced during a load (exit 2); links, pipes,
  devices, and closed or full streams; a stone loaded into itself; and swapped arguments.
- The years 0 and 9999, huge numbers for options, and names that look like options or are odd Unicode.
