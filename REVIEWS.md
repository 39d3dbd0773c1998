# Reviews

## 2027-01-07, at b7d6984
Two bugs. No answer was wrong on undamaged stone that had an event on it.

### Bugs, worst first
**1. One zeroed block of a register loses many acknowledged events, for good, with exit 0.**

    for y in $(seq 1001 1100); do chronicle grant s.stone $y-01-01 Dover H$y; done
    dd if=/dev/zero of=s.stone bs=4096 seek=1 count=1 conv=notrunc
    chronicle who s.stone 1100 Dover

- Right: exit 4, or "H1100, since 1100-01-01". README.md says that a command that needs lost marks exits
  with 4. Its exception for the latest seal costs just "its sitting", which here is one event. The mason
  never fainted, the file wasn't cut, and all 100 grants are still on their leaf.
- Seen: "H1061, since 1061-01-01", and exit 0. 39 sittings are gone. `realm` agrees, a whole `history`
  prints 61 lines and passes its count, and `status` says only that "the last sitting was interrupted".
  The next `grant` says "recorded through event 62", and after that nothing shows the loss.
- It depends on where the zeros begin. From byte 4,608 or 6,144 up to 8,192, 31 or 8 events go the same
  way. From 5,120 or 5,632, `who` exits with 4, but `status` counts 77 or 85 events with no warning. That
  count is the one that `--skip` is worked out from.

**2. A faint in the first sitting can leave blank stone "damaged" for good.** It's rare, and no event is lost.

    truncate -s 60K z.stone
    chronicle grant z.stone 1066-01-01 Dover Odo --faint-after 5
    chronicle grant z.stone 1066-01-01 Dover Odo

- Right: "recorded through event 1". NOTES.md says that a file of zeros is blank stone, and that what a
  faint leaves is never damage (rule 7).
- Seen: exit 4, "tablet 0 is damaged, or this isn't a chronicle", and `who` and `status` say the same.
  124K does it too, and so do 16 such faints in a row by the first version. 4K, 56K and 64K are fine.
- Also, a file of 1,000,000 zeros gets tablets of 4 KB, though NOTES.md says that fresh stone has 64 KB.

### Known gaps, for the owner to decide
README.md or NOTES.md admits each of these. Each was tried, and could hurt a user.
- **A leaf's last inscription, lost whole.** Grant Dover to Odo, forfeit it in 1082, and zero the forfeit's
  22 bytes. `who` gives Odo for 1090, and leaves out "until" for 1070. `history --castle Dover` lacks the
  forfeit. All exit with 0, and only a whole `history` notices.
- **A mark lost while a sitting stands interrupted.** One zeroed byte turns Odo into "nobody", and the next
  grant makes that permanent. From then on a whole `history` exits with 4, so the events that are left
  can't be copied to fresh stone in the way that README.md describes.
- **The ledger's last inscription, lost whole.** `history --castle York` shows a grant that fainted and
  was never acknowledged, with exit 0.
- **A cut just before a fresh register.** A load fainted at 10,000 events, and was resumed to 30,000. Cut
  back to its size at the faint, the stone answers from the first 10,000, with exit 0.
- **Stone from before the ledger.** After one mended faint, one zeroed byte turns a holder into "nobody".
- **A wrong `--skip`.** With one earlier event on the stone, passing the count from `status` as it stands
  drops one of the input's events, with exit 0.
- **A script that runs `status` for each acknowledgment** of `load --batch 1` hangs, and so does the load.
- **A mason who keeps fainting while mending** records nothing and wastes stone, until he has the strength
  to finish.

### What else was tried
- About 790 random histories through the built program, against a separate replay: `who` with "until",
  `realm`, and `history` with every option. They had faints, torn sectors, CR LF, long and accented names,
  long shared prefixes and crowded days. They were on both sizes of tablet, and on stone that builds of
  three earlier versions began and added to. All matched. The most that a `who` read was 32 small tablets.
- Up to three million events: nearly all on new castles, all on one day, with the longest names in reverse
  order, with a realm that empties, and with a tenure of 6,000 years. Every history matched its input. The
  slowest load took 11 s, for three million castles.
- Six writers at once, with faints and readers; a stone replaced during a load (exit 2); links, pipes,
  devices, and closed or full streams; a stone loaded into itself; and swapped arguments.
- The years 0 and 9999, huge numbers for options, and names that look like options or are odd Unicode.

## 2027-01-07, at 25710b5
Two more bugs. The code is as it was for the review above, so its two still stand. No answer was wrong
on undamaged stone.

### Bugs, worst first
**1. A faint turns damage that was being reported into wrong answers, with exit 0.**

    for y in $(seq 1001 9000); do printf '%s-01-01\tgrant\tDover\tH%s\n' $y $y; done | chronicle load s.stone
    dd if=/dev/zero of=s.stone bs=1 seek=75536 count=1 conv=notrunc
    chronicle who s.stone 3000 Dover        # exit 4, rightly
    chronicle grant s.stone 9001-01-01 York Alan --faint-after 33
    chronicle who s.stone 3000 Dover

- Right: exit 4 again, or "H3000, since 3000-01-01, until 3001-01-01". README.md lists the losses that
  go unnoticed, and this isn't among them. The mark was lost before the faint, from a leaf that had been
  retired in 6020, so it's not "from a node that's still in use then". The mason carved only a seal.
- Seen: "H1627, since 1627-01-01, until 6020-01-01", and exit 0. That tenure lasted one year, and the
  4,392 grants after it are hidden. `realm s.stone 3000` gives H1627 too. `history --from 3000 --to 3999`
  prints none of its 1,000 events, with exit 0. A whole `history` does exit with 4.
- It lasts until an event is next recorded, however long that is. Then `who` exits with 4 again.

**2. A few overlapping histories keep a writer out for as long as they go on.** Nothing is lost.

    chronicle invent 300000 | chronicle load big.stone
    for i in 1 2 3 4; do
      for n in $(seq 1500); do chronicle history big.stone --holder 'Odo of Ashford'; done > /dev/null &
    done
    sleep 1; time chronicle grant big.stone 1500-01-01 Dover Odo

- Right: well under a second. The grant takes 4 ms alone, and each history 80 ms. NOTES.md has a writer
  wait while a history is read, but not for thousands that begin after it. This is about the work of
  writing out a history for each of that stone's 6,144 holders, four at a time.
- Seen: the grant took 103 s on four cores, and ended only when the readers did. Meanwhile it said
  "waiting for the lock on big.stone: end the run that has it", with advice about WASI. Three readers
  kept it out for all of a 40 s trial, and two for 1 to 3 s. Loops of `who` or `realm` didn't hold it up.

### Gaps, for the owner to decide
These aren't in the list above. Each was tried.
- **One bit lost from the latest seal drops a whole batch.** README.md admits it. Load `invent 30000`, and
  flip the top bit of byte 186. `who` answers from the first 20,000 events, with exit 0, and the next grant
  makes that permanent. Until then, `status` says only that the last sitting was interrupted.
- **One damaged leaf and one faint stop all recording.** With a byte changed in a leaf that's in use, grants
  of other leaves' castles still work. After any faint they all exit with 4, and so does a whole `history`,
  so the events can't be copied to fresh stone in the way that README.md describes.
- **An input file that's rewritten in place during a load** can put a name on the stone that was in neither
  version. Adding one letter to line 1 had "of thhe realm" recorded and acknowledged from line 72. The load
  then exited with 1, but blamed a missing newline on its last line.
- **A stone that's created through a symbolic link** into another folder doesn't have that folder synced, as
  `strace` shows. On some file systems a power cut could then lose the whole file. No such loss was seen.

### What else was tried
- 142 long-lived stones against a separate replay, with up to 3,000 loads each and 73,000 faints in all.
  They had names of up to 250 bytes, and both sizes of tablet. Builds of six earlier versions began some, and
  took turns with later ones in adding to them. Every `who`, `realm` and `history` matched. The most that a
  `who` read was 27 large tablets, or 38 small ones, after about a thousand faints.
- About 1,670 runs in which one system call failed or met a signal: a full disk, read and sync errors, and
  kills, at each write, read and sync in turn. The loads included a first one, a mending, and a change of
  register. Each kept what it had acknowledged, and resumed rightly with `--skip`.
  A question whose read failed printed nothing.
- About 1,480 zeroed bytes, sectors, blocks and tablets, and changed bits, over every tablet of four stones
  whose last sitting had closed. The only wrong answers came from zeroing the end of a register, as in bug 1
  of the review above. Zeroing all of a second register also had `status` count 460 too few, with exit 0.
- A limit on file size, stone padded with zeros, standard input that's partly read already, pipes that don't
  block, repeated options (the last one counts), and earlier versions on newer stone, which refuse it.
