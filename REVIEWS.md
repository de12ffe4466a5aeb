# Reviews

## 2027-01-07, of commit 0acdd94
I found three bugs, all in saving and keeping files, and no wrong answer from a lookup or a batch.
"The ragged city" below is the one that test/cities.py makes. It takes about 0.7 s to compile.

### Bugs, worst first
**1. If the output's link is changed during a compile, `--keep` loses the file that it replaces.**

    echo ONE > a.cells; echo TWO > b.cells; ln -s a.cells town.cells
    zonecells compile ragged.zones -o town.cells --keep yesterday.cells &
    # as soon as the hidden file .a.cells.*.saving~ appears:
    ln -sfn b.cells town.cells

- Right: whichever file the compile replaces is in yesterday.cells, or else it fails with exit code
  2 and replaces nothing. The ticket and rule 15 promise that.
- Seen, three times in three: exit code 0, and `kept the old file as yesterday.cells`. a.cells has
  the new cells, while b.cells, town.cells and yesterday.cells all have `TWO`. `ONE` is gone.
- A linked folder does it too, as in a deployment. With `-o current/town.cells`, and `current`
  switched from r1 to an empty r2 meanwhile, it replaced r1/town.cells, kept nothing, printed
  `no old file to keep` and exited with 0.

**2. `--keep` makes a copy of a private file that everyone can read.**

    # town.cells is the ragged city's, and the umask is 022.
    chmod 600 town.cells; echo x > yesterday.cells
    zonecells compile town.zones -o town.cells --keep yesterday.cells

- Right: no copy is more open than the old file, since NOTES.md says that OLD gets its permissions.
- Seen: the hidden `.yesterday.cells.*.saving~` has mode 644 all through the copy, and so does
  yesterday.cells for a moment after that. Ctrl-C during the copy left all 95 MB behind in that
  hidden file, at 644. A kill just after OLD was replaced left yesterday.cells itself at 644.
- It takes an earlier OLD that's more open than the output. With no earlier OLD, the copy is 600.

**3. A compile can fail with exit code 2 although it has replaced the output.** I saw this only by
injecting a disk error, into the compile's last sync:

    echo GOOD > town.cells
    strace -o /dev/null -e inject=fsync:error=EIO:when=5 \
      zonecells compile town.zones -o town.cells --keep yesterday.cells

- Right: by rule 7, a compile that fails leaves the previous file, and the only exception is a
  summary that can't be printed. Or else the rule and the message have to say that it was replaced.
- Seen: exit code 2 and `town.cells: the system reported an error`, just as when nothing was saved,
  but town.cells has the new cells. Running it again then put those in yesterday.cells too, and
  `GOOD` was gone. Without `--keep`, `when=2` also fails with the output replaced.

### For the owner to decide
Each of these follows from what README.md or NOTES.md says, but could hurt a user.
- **One stray point can make lookups 2,000 times as slow, even among 10,000 zones.** README.md warns
  of that only "among few zones", and says that a mistyped point doesn't double a lookup. I added
  `outline 13300000,52400000 13310000,52400000 1330000052400000,52410000` to the ragged city, whose
  last x is two numbers run together. A lookup then read 37 MB in place of 5 KB, and a batch of
  1,000 took 116 s in place of 0.06 s. A restaurant that delivers to the whole grid does the same.
  The only sign is the summary's `70 squares, minimum size 443566027`. `--min-size 128` cures it.
- **Running a `--keep` compile again after it fails can lose the good file.** If it can't print its
  summary (`> /dev/full`), it exits with 101 after saving. A retry then keeps the new cells as OLD.
- **A compile that fails or is killed after its copy has lost the earlier OLD,** as NOTES.md's first
  open question says. A disk error in any of the steps between the two renames is enough.
- **Two `--keep` compiles that start together with no old file usually lose one's cells.** Both said
  `no old file to keep` in 40 tries of 50. A plain compile's file is also lost if it saves just
  before a `--keep` one does, but I had to delay the program to see that (0 in 200 otherwise).
- **`flock town.cells zonecells compile … -o town.cells --keep …` hangs, with no message,** since it
  waits for the same lock. That command works without `--keep`.
- **README.md's way to go back doesn't follow a link.** If town.cells is one, `mv` replaces the
  link, and whoever reads the file that it led to still gets the bad cells.
- **An address whose ID begins with `#`, such as `#1042 30,30`, is skipped as a comment,** with exit
  code 0. With `--since`, that looks like an address with no change.
- **Swapping two records of names in a `ZCELLS2` file gives the wrong restaurant,** with no warning.
  The current format refuses that. This one is decided already.

### What else I tried, and found right
- About 25,000 generated maps against an exact model of my own, at every scale and at the grid's
  ends, with holes, crossing and repeated rings, odd spelling and names, and many limits. In 9,000
  such maps, no list was stored twice.
- Every flipped bit, lost byte and lost end of a small file in each of the three formats, with the
  earlier two written by the old programs. Also a file that's doubled, or replaced under a batch.
- A million zones, a million holes, a ring of three million points, 100,000 identical zones, a name
  of 20 MB and an address line of 300 MB. The slowest compile took 10 s, for 10,000 zones with one
  outline and different holes.
- Odd lines in lists and zones, closed and full streams, the program piped into itself, and a
  batch's count of bytes against the system's.
- `--keep` with links, hard links, `..`, folders, streams, odd names, another disk and a 5 GB file,
  and with an error or a kill at each write, sync and rename. I ran as root, so I didn't try files
  that the user may not read or write.

## 2027-01-07, a second review, of commit 5eec054
The code is the same as in the review above, so I looked elsewhere. I found two more bugs, both when
another program writes a file in place during a compile. No lookup or batch disagreed with the zones
that had been compiled.

### Bugs, worst first
**1. If the zones are written during a compile, it can save a map with few or none of them, and exit
with 0.** README.md says that the proofs stop at files that change, but not that this can follow.

    cp ragged.zones town.zones; sync
    zonecells compile town.zones -o town.cells &
    sleep 0.01; cp ragged.zones town.zones    # the same 10,000 zones again

- Right: a map of 10,000 zones, which the file had both when the compile began and after the `cp`.
  Or else an error, with town.cells left as it was. The change can be detected: strace shows that
  the compile finds the size to be 27 MB, and later 0, and opens the file again.
- Seen, 9 times in 20: `0 zones, 1 square, minimum size 1`, exit code 0 and no warning. The working
  town.cells is replaced, and an address that had 197 restaurants has none.
- An export that's still writing town.zones does it too. With the file growing all through the
  compile's reading of it, 19 compiles in 20 exited with 0, and saved only 750 to 1,228 zones.
- Replacing the zones with `mv` was right, 10 times in 10.

**2. If the output is being written in place, `--keep` can keep just a part of it, and say that it
kept it.** Here someone goes back with a plain `cp`, just as a compile starts:

    # yesterday.cells is the ragged city's, and small.zones has one triangle.
    cp yesterday.cells town.cells &
    sleep 0.005; zonecells compile small.zones -o town.cells --keep yesterday.cells

- Right: yesterday.cells has exactly the bytes of the file that was replaced, by the ticket and rule
  15. Or else the compile fails with exit code 2, as it does (`it's busy`) when `dd conv=notrunc`
  overwrites the output during the copy.
- Seen, 20 times in 20: `kept the old file as yesterday.cells`, but a lookup in that says
  `the file is damaged or incomplete`. The good file is now under neither name.
- It isn't only that the `cp` hasn't finished. In 27 of 60 more tries it had, and town.cells had all
  95 MB before it was replaced. Those exited with 0 too, and kept only the first 31 to 94 MB.

### For the owner to decide
- **Zones that are cut short are often accepted,** even with no line feed at the end. If
  `outline 0,0 100,0 100,100 0,100` loses its last digit, 10,90 isn't served. An export that fails
  and prints nothing, as in `compile <(cat missing)`, replaces the output with an empty map, and
  exits with 0. A batch likewise answers a last line of `c1 30,3` that should have been `c1 30,30`.
- **Commenting out just a `restaurant` line gives its outlines to the restaurant above,** and
  commenting out just an `outline` line gives its holes to the outline above, if it's that
  restaurant's. `restaurant A # closed` delivers under that whole name. None of these is refused.
- **In two lists that are joined with `cat`, the second's byte order mark becomes part of an ID.**
  It's printed with the ID, where it can't be seen, so that answer won't match its customer.
- **`-o /dev/null` prints a summary,** with its `bytes written`, though NOTES.md says that a stream
  gets none. `-o >(gzip > x)` is refused, though `-o /dev/stdout | gzip` works. No data is lost.

### What else I tried, and found right
- Files and folders that may not be read or written, and those of another owner or group, as root
  without its capabilities. One oddity: under umask 277, a new OLD gets mode 400 and not the old
  file's.
- Seven kinds of error at each of a compile's calls on files, with and without `--keep`. Besides bug
  3 of the review above, none lost the old file, and each failure named a file. A single `EINVAL`
  makes a plain compile save its file and print no summary.
- 6,000 compiles and batches on one output, twelve at a time, with 550 of them killed. Every file
  that was read was whole, and no hidden file was left at the end.
- Cell files of 1.9 GB and 5.4 GB, with 101 addresses in each against a model of my own.
- Twelve awkward maps, for time and memory, such as 20,000 zones that meet at a point, one outline
  written from 2,000 starting points and 300,000 restaurants at one address. The slowest compile
  took 11 s, for 50,000 large hexagons.
- A batch on pipes, sockets and a terminal, blocking or not, with a slow reader and with both of its
  outputs joined. Odd numbers and repeated options on the command line, file names of 255 bytes,
  and limits on open files and on a file's size.
