# zonecells

zonecells tells a food delivery service which restaurants deliver to an address. You give it each
restaurant's delivery zones, as outlines on a grid, and it compiles them into a *cell file*, which
holds a tree of map squares. A lookup then reads just the parts of that file that concern the
address.

## Compiling and looking up
Build the program with `stet release -o out/zonecells`. You can then run this page's examples in
order, from the same folder. First write down a town's zones:

    $ cat > town.zones <<'END'
    # Each outline belongs to the restaurant above it, and each hole to the outline above it.
    restaurant Luigi's Pizza
    outline 0,0 100,0 100,100 0,100
    hole 40,40 60,40 60,60 40,60

    restaurant Golden Wok
    outline -50,20 70,20 70,140
    END

Compile them, and ask who delivers to the point 30,30:

    $ out/zonecells compile town.zones -o town.cells
    2 zones, 1 square, minimum size 1
    218 bytes written
    $ out/zonecells lookup town.cells 30 30
    Golden Wok
    Luigi's Pizza
    218 bytes read

This town is so small that the lookup reads all of its file. In a city it reads a few kilobytes.

A restaurant can have several outlines, and a hole is a place that its couriers can't enter. A point
on the boundary of an outline or a hole counts as inside the zone. Coordinates are whole numbers
from -2^61 to 2^61 - 1. With `-o /dev/stdout`, a compile prints the cell file and no summary.

| Exit code | What it means |
|-|-|
| 1 | The zones have a mistake, or a cell file is damaged. |
| 2 | The command line is wrong, or a file can't be read or written. |
| 3 | The output was replaced, but may not be safely on disk. |
| 101 | Standard output can't be written. A compile may have saved its file by then. |

A compile that exits with 1 or 2 hasn't replaced its output.

[FORMAT.md](FORMAT.md) describes the cell file. Files in the two earlier formats, which begin with
`ZCELLS1` or `ZCELLS2`, are still read, but you should compile them again. Only in the current
format is a misplaced record or a part of another file caught.

## Lists of addresses
`zonecells batch CELLS` answers each line of standard input, which is an ID, spaces or tabs, and a
point. It prints the ID, and then a tab and a name for each restaurant:

    $ printf 'c17 30,30\nc18 999,0\n' | out/zonecells batch town.cells
    c17	Golden Wok	Luigi's Pizza
    c18
    2 addresses, 218 bytes read

With `--since OLD`, it prints only the addresses whose restaurants differ from those in an older
cell file, with `+` before each one gained and `-` before each one lost. The files' limits, extents
and formats needn't match. This takes out Luigi's hole, and shows who gains by that:

    $ grep -v '^hole' town.zones > new.zones
    $ out/zonecells compile new.zones -o new.cells
    2 zones, 1 square, minimum size 1
    179 bytes written
    $ printf 'c17 30,30\nc19 50,50\n' | out/zonecells batch new.cells --since town.cells
    c19	+Luigi's Pizza
    2 addresses, 1 changed, 641 bytes read

- An ID is like a restaurant's name, but has no spaces. Blank lines, comments and line endings are
  as in a zones file.
- The summary goes to standard error, once the list has ended.
- Each answer is written out before it waits for more input, so a service can keep it running. It
  answers from the files that it opened, so start it again to use a newly compiled one.
- A wrong line gets `# line 7 refused` in its place, and its reason on standard error. The run goes
  on, and then exits with 1.
- Damage stops the run at the first address that meets it, with exit code 1, and the earlier answers
  stand. A file that can't be read, isn't a cell file or has lost its end is refused at the start.
  Standard input that can't be read gives exit code 2.

## Keeping the old file
With `--keep OLD`, the file that a compile replaces is kept as OLD, in place of any earlier one.
This puts the new zones from above in place of the town's:

    $ out/zonecells compile new.zones -o town.cells --keep yesterday.cells
    2 zones, 1 square, minimum size 1
    179 bytes written
    kept the old file as yesterday.cells

See who was affected:

    $ printf 'c17 30,30\nc19 50,50\n' | out/zonecells batch town.cells --since yesterday.cells
    c19	+Luigi's Pizza
    2 addresses, 1 changed, 641 bytes read

If that's wrong, go back to the old file before you compile again, which would replace it:

    $ cp -p yesterday.cells town.cells.tmp && mv town.cells.tmp town.cells

That works from another disk too, and a lookup never meets half a file.

- The old file is kept as it is, whatever it holds. OLD may be in any folder that exists.
- The copy is private while it's made, and then gets the old file's permissions. If OLD's disk would
  make it more open than that, as FAT can, it isn't kept and the compile fails.
- If there's no file at the output yet, OLD is left alone, and the last line is
  `no old file to keep`.
- The exit code is 2 if OLD and the output are one file, if either is a stream, if the old file
  would replace the zones, or if it can't be kept. The output then stays as it was.
- The old file is copied, so OLD's disk needs room for it beside any earlier OLD. That happens once
  the new cells are on disk, just before they take its place. A compile that's stopped between
  those two steps leaves the old file under both names.
- **Don't just run it again after exit code 3 or 101.** The output may have the new cells by then,
  so a retry would replace OLD with those, and lose the old file. Retry without `--keep`.

## Files that other programs write
Write the zones, or a cell file that you're putting back, under another name, and then rename it
into place with `mv`. A compile then reads or keeps one whole version.

- If the zones file is written to while it's read, the compile exits with 2, says that it has
  changed, and leaves the output and OLD as they were. Pipes and empty files are accepted.
- If the output is written to once `--keep` has begun to keep it, the compile exits with 2, says so
  too, and doesn't replace it. If that's during the copy, OLD stays as it was as well.
- If a link to the output, or to a folder above it, is switched during a compile, the file that's
  replaced is still the one that's kept.

## Options
A square is divided while it has more than `--max-edges` edges (32 by default), and is wider than
`--min-size`. Lower values make a larger file, of which a lookup usually reads less. Neither changes
an answer. The town has only 11 edges, so it takes a low limit to have it divided at all:

    $ out/zonecells compile town.zones -o divided.cells --max-edges 2
    2 zones, 37 squares, minimum size 1
    614 bytes written

The default minimum size is the smaller of the map's width / 4096 and a quarter of the edges'
average length, rounded down, and at least 1. So one file can hold cities that are far apart. An
edge's length is the larger of its differences in x and in y, and each edge of an outline or a hole
counts once for each zone that has it. The summary prints the size that was used.

## Known limits
**Speed**
- There's one minimum size for the whole map, and one vast edge, such as a stray point's, raises its
  default. That can make each lookup read nearly the whole file, even among 10,000 zones. The sign
  is a summary with few squares and a large minimum size, and giving `--min-size` cures it.
- A border that more than `--max-edges` zones share is divided down to the minimum size all along
  its length, so a tiny `--min-size` on a vast map can take a very long time.

**Mistakes that aren't caught**
- Zones that are empty or cut short may be accepted. So an export that fails can give a map with few
  zones or none, and exit code 0.
- Commenting out only a `restaurant` line gives its outlines to the restaurant above.
- An address whose ID begins with `#` is skipped as a comment.
- A byte order mark inside a list, as when two lists are joined, becomes part of an ID.

**Files that are shared**
- A `--keep` compile waits for any lock on the output, including `flock`'s. So it never ends if it's
  run under a `flock` of that file.
- If two `--keep` compiles both find no old file, one's cells are lost and not kept.
- A compile only goes by a file's size and its time of last change. So it may miss a writer that
  pauses throughout, or a change in the last instant before it replaces a file. A writer that a busy
  machine stalls for a few milliseconds counts as paused. So does a `cp` which started first, and is
  still emptying a large zones file.
- If the output is a link, the way to go back that's shown above replaces the link and not its file.

## Speed
test/cities.py makes two cities of 10,000 restaurants. With the defaults, on one core of a shared
2.1 GHz server:

| City | Text | Compile | Memory | Cell file | Lookup |
|-|-|-|-|-|-|
| Ragged outlines, with parks | 28 MB | 0.6 s | 57 MB | 95 MB | 0.6 ms, reading 5 KB |
| Shared postal districts | 48 MB | 0.12 s | 7 MB | 5 MB | 0.55 ms, reading 3.5 KB |

Most of a lookup's time goes to starting the program. It uses no threads, because the runtime that
they need adds about 0.3 ms to every start. A map whose edges are mostly over 20,000 units long
compiles about half as fast, and zones only share their work if they're written the same way. Cities
that are far apart take more memory, since the file is saved a city at a time: ten ragged ones take
6 s and 500 MB, for a file of 750 MB. `--keep` adds the time to copy the old file, which was about
0.5 s for that one, and takes no more memory.

A batch starts only once, which makes it 12 to 40 times as fast as separate lookups. For a million
addresses spread over each city, on one core of a 2.6 GHz server, with the output thrown away:

| City | Separate lookups | Batch | With `--since` |
|-|-|-|-|
| Ragged outlines, with parks | 0.36 ms each, so 6 minutes | 30 s | 61 s |
| Shared postal districts | 0.34 ms each, so 6 minutes | 8.5 s | 17 s |

It takes about 1 MB of memory there, however long the list is. A very long line takes twice its
size.

## What's proved
These are proved about the code that the command runs, for any zones and any "limits", which here
are `--max-edges` and `--min-size`. Read them with "Where the proofs stop", below.

**A lookup agrees with the outlines.** If it answers, it names exactly the restaurants whose
outlines serve the address, each once and in order. So the limits can't change an answer. Outlines
serve an address by the even-odd rule, with boundaries included, and for a rectangular zone with a
rectangular hole, that's proved to be the obvious answer. The proof has three steps:
1. If a text is accepted, the map has each of its zones, under the right name, and no others.
2. The bytes that a compile puts together are a cell file of that map. Each square's lists give the
   outlines' answer at every point in it, and no address that's served is off the map.
3. A lookup decodes such a file as it was written.

**A batch gives the same answers,** whichever addresses came before. With `--since`, the gains that
it finds for an address are exactly the restaurants whose outlines serve it in the new map and not
in the old, and the losses are the reverse. So two files of one map show no change, whatever their
limits. Comparing two sorted lists of names gives each change once, and in order.

**A square is divided exactly when it has too many edges and is above the minimum size.** It lists
exactly the zones that cover it but not the square that it's a quarter of. An undivided square lists
exactly the edges that touch it, but leaves out a zone's edges if it's wholly outside that zone's
outline, or wholly inside one of its holes.

**The default minimum size is exactly what Options says,** where the map's width is that of its
square, which is a power of two. Above 1, it's never more than a quarter of the edges' average
length, however far apart the cities lie. That doesn't promise small lookups (see "Known limits").

**A compile that exits with 1 or 2 hasn't replaced its output.** That is, the system hasn't said
that the new cells took the output's name. What happens if it reports that the rename failed is only
tested, and streams aren't covered. A compile prints its summary only after it has saved the cells,
which `-o /dev/null` counts as doing.

**A compile says that it kept the old file only if it has copied it to OLD and saved the new one.**
It isn't proved that the copy has the right bytes, nor that `no old file to keep` means that there
was none.
- The file that it copies was opened in the folder, and by the name, that the new one takes.
- It replaces OLD, and then the output, only if its latest look found the old file unchanged and
  still in place. That such a look sees a write is only tested.
- No bytes are copied until the copy's mode and group have been found to let nobody else read or
  write more than the old file's do. Its later permissions are only tested.
- It makes no copy unless it has found that OLD isn't the zones file.

**Zones are never accepted once they've been seen to change** while they were read. That a write is
seen is only tested.

**A record's checksum ties it to its place.** One that matches in one place can't do so at another
offset in the first 4 GiB, or at the same offset in a file with another stamp, which is a hash of
the zones and the limits.

**A lookup or a batch changes no file,** and all of its reads of files go through the one function
that counts them. The build checks that.

### Where the proofs stop
- They say that a result is right, and not that there is one. They'd still hold if a good text or a
  sound file were refused, or if the program panicked or never finished.
- They're about files that don't change while they're read, and a cell file with just the bytes that
  were compiled. They say nothing of the answers from a damaged one, or from the earlier formats.
- An edge counts toward "too many", and toward the average length, once for each zone that the map
  has it in. It isn't proved that the map has a zone just as many times as the text does, nor that
  the map's square is the smallest that would do. Neither can change an answer.
- The definition of a text's zones passes over any line that it doesn't understand. So it isn't
  proved that a wrong line is refused, and not skipped.
- It isn't proved that the bytes which are saved are those that were put together, or that the names
  which are printed are those that were found. Nor is it that src/main.stet joins the steps rightly.
- A batch's proofs are about one address at a time. Reading the list, printing its lines, telling
  the old file from the new and adding up the summary are only tested.

## What's only tested
- That good text is accepted, and each mistake is refused with its line. The parser is compared with
  a plain one, and tried with every kind of line ending.
- That a sound file is never refused, which includes its checksums' being written rightly. Whole
  lookups are compared with a plain model on generated maps of every scale, and test/audit.py checks
  the files with a reader of its own.
- That a lookup is refused if it meets damage: a changed byte, a lost end, a record in the wrong
  place or a part of another file. Also that other zones or limits give another stamp, and that
  nonsense with a right checksum doesn't crash a lookup.
- That the same zones and limits give the same file, and that identical lists are stored once.
- That a text's default minimum size is the plain compiler's, with repeated zones counted, and that
  giving that size gives the same file.
- That a lookup reads only what it needs, and reports the count rightly. In the two test cities, a
  far restaurant, or a point that's mistyped by 5 billion units, doesn't double what a typical one
  reads. A point that's much further off can (see "Known limits").
- That files in the two earlier formats are still read, by a lookup and by a batch.
- That a batch prints the plain model's restaurants and changes, refuses just the wrong lines, and
  stops at damage or a stream that fails. test/batch.py checks on real pipes that it answers before
  it waits, keeps the files that it opened, stays the same size over a million addresses, and counts
  its bytes as the system does. It reads what separate lookups would, less the repeats of the map.
- The command: its options, what it prints, and that it saves just the cell file, to a file or a
  stream. A compile which fails, is killed or loses power leaves the old file or the new one.
  Whichever of its calls fails, the exit code says which. test/syncs.sh tries that on a real disk.
- That a write to the zones while they're read stops the compile, and that a rename doesn't. A
  write to the output is kept or stops the compile, unless it comes in the last instant.
  slow/races.py races a real `cp` against a compile.
- That with `--keep`, OLD has exactly the old bytes, and the new file is the same as without it.
  Whatever fails, the old file is still at the output or has been kept, and compiles that keep at
  once take turns. test/keep.py tries the refusals on real streams and links, and another disk.
- That the file which is replaced is the one that's kept, whenever a link to it is switched.
- That no copy's mode and group are more open than the old file's, at any point of a compile.

## What's checked as it runs
Each record that's read has to match its checksum and make sense, or the lookup or batch is stopped.
The checksum covers the record's place and the file's stamp, so a record from elsewhere is refused
too, except in files of the two earlier formats. That catches all but about one accident in four
billion, but not someone who rewrites the checksums too.

## Finding your way in the code
`stet prove --thorough` checks the proofs, and `stet test --thorough --scripts` runs the tests.

| Where | What's there |
|-|-|
| src/zones.stet, text_meaning.stet and cell_file.stet | They define who an outline serves, which zones a text has and what a cell file is. |
| src/atlas_text.stet, compiler.stet, lookup.stet and batch.stet | They read zones, compile them and answer, and have the claims about that. |
| src/output.stet, saving.stet, keeping.stet and copying.stet | They save the cells and keep the old file, for src/main.stet. |
| src/first_format | This reader of `ZCELLS1` files ships in the program. |
| src/models | Only the tests run these. The plain compiler, which the real one is compared with, writes the first format. It has its own proofs that its squares give the outlines' answers and are divided by the same rule. |
| src/command_tests | These tests run the whole command on a simulated machine, with a file for each subject. |
| test | These scripts run the built program. test/readme.py runs this page's examples. |
