# Notes

## Open questions about the spec
None.

## Rules that must always hold
1. A lookup names exactly the restaurants whose outlines serve the address, each once, whatever the
   minimum size and the number of edges that's too many. An address on a boundary is served, and one
   inside a hole isn't.
2. A square is divided exactly when it has too many edges and is above the minimum size, even where
   that can't separate its edges.
3. A default minimum size above 1 is never more than a quarter of the average edge's length, however
   far apart the cities lie, and even if that makes a large file.
4. A list that several squares have in common is stored once.
5. The same zones, written the same way, and the same limits always give the same file, with or
   without `--keep`, and whether the minimum size was given or is the default. So a change to what's
   written for them needs a new signature, or rule 6 would miss a mix of old and new.
6. A file that's damaged by accident is refused, and never gives a wrong answer or a part of one.
   Forged checksums are out of scope. The two earlier formats are still read, though in them a sound
   record in the wrong place, or a part of another file, isn't caught.
7. A lookup reads only the squares that hold the address, with their lists, the vertices of their
   edges and the names that it prints. It reads no record of names twice. A batch of one address or
   more never reads more than separate lookups would. Both report exactly the bytes that they read
   from cell files.
8. A batch names for each address exactly the restaurants that a single lookup names, whatever came
   before it in the list, and from the file that it opened, even if a compile has replaced that.
9. With `--since`, an address's old restaurants, plus the printed gains and less the printed losses,
   are exactly its new ones. Two files of the same zones show no change.
10. A batch writes each answer out before it waits for more input, and its memory doesn't grow with
    the list's length.
11. A lookup or a batch changes no file. A compile writes just its output and OLD, which is all that
    the limits in package.stet may allow, and never writes over its zones.
12. A compile that fails or is cut short leaves the previous file as it was, and one that exits with
    1 or 2 hasn't replaced it. There are two exceptions, in which the new file is in place: saving
    fails after the replacement (exit code 3), or the summary can't be printed (101).
13. When a compile says that it kept the old file, OLD has exactly the bytes of the file that it
    replaced, whatever they were. When it says that there's none to keep, it hasn't touched OLD. One
    that can't keep the old file fails.
14. No copy of the old file is ever more open than that file, under any name.
15. A compile fails with exit code 2, and doesn't try again, if it sees a write to the zones while
    it reads them, even if what it read has a mistake, or to the output once keeping it has begun.
    OLD stays as it was too, unless the copy had ended.

## Other rules
### Zones
- Two `restaurant` lines with exactly the same name are one restaurant.
- A name can't hold control characters, or marks that change the direction of text.
- A restaurant needs an outline, and an outline or a hole needs three points. A last point that
  repeats the first is dropped. A file with no restaurants is fine.
- A ring with no area is accepted. Such an outline serves just the points on its edges.
- A ring that crosses itself is accepted, and a place that it goes around twice isn't enclosed.
- A hole never adds to a zone. Where its edge runs outside the outline, or through another hole,
  nobody is served.
- A `#` only begins a comment at the start of a line.
- A line ends with LF or CR LF. A comment is refused if it isn't UTF-8, or if it has a lone CR,
  since what follows that looks like another line.
- The first mistake stops the compile.

### Squares
- The spec's "binary tree of map squares" is a binary file that holds a tree with four branches at
  each square.
- Only undivided squares list edges. A zone is listed as covering at the largest square that it
  covers, which stands for all the squares inside it.
- A square's size is the number of grid points along its side, which is a power of two. So with a
  minimum size of 10, a square of 16 can still be divided, into squares of 8.
- An edge counts toward a square once for each ring that has it. It doesn't count if the square is
  wholly outside its zone's outline, or wholly inside one of that zone's holes.
- The edges' average length counts a zone twice even if one restaurant has it twice. A point that
  repeats the one before it makes an edge of length 0, which counts, unless that point is dropped.
- The default minimum size is exact, and rounded down once at the end. With no zones it's 1.

### Lookups and batches
- A lookup prints restaurants in the order of their names' bytes. Its last line is always the number
  of bytes read, even if nobody delivers there or the address is off the map.
- The bytes written and read depend on the file's format, and may change with it.
- Only the ASCII space and the tab end an ID, and only they can come before the point. Other spaces
  are allowed in an ID, as they are in a name. Nothing can follow the point.
- A line of a list can be any length.
- Damage to a file's map is refused when a batch opens the file, even for an empty list.
- With `--since`, CELLS is opened and read before OLD, so it's the one named if both are at fault.
- A batch's summary has no commas in its numbers, and counts an address each time that it's listed.
  There's none if the run stops early, or if any of its output was lost.
- What stops a batch sets its exit code, even if lines were refused before that.

### Saving
- A compile's summary counts the undivided squares.
- There's no summary if the cells go to a stream such as /dev/stdout, since it could end up among
  them. But `-o /dev/null`, which drops the cells, gets one.
- A named pipe is refused as the output.
- Exit code 3 is also given for a first file, and if a rename fails on a disk that's too broken to
  show whether it happened.
- A symbolic link, as OLD or as the output, is followed and stays a link. A message names it as it
  was given, and not where it leads.
- The links to the output are followed once, after the zones are read. If one is switched later, the
  compile still replaces and keeps the file that it first found.

### Keeping
- OLD and the output are the same file if they're hard links of one, or if both names lead to one
  place, even where there's no file yet. That and a stream are refused before the zones are read.
- For `--keep`, any pipe, socket or device is a stream, and so is a redirected /dev/stdout.
- OLD may name the zones file if there's no old file to keep.
- Compiles that keep one file take turns, by a lock on it, if its disk has locks. Keeping begins
  once a compile has that lock, so what was written to the output before then is kept.
- A compile without `--keep` never waits. So if it saves in the instant before another replaces the
  output, its file is lost and not kept.
- A compile that fails after its copy may have replaced the earlier OLD. The old file is then under
  both names.
- OLD gets the old file's time of last change, its group and its permissions. If it can't be given
  those permissions or that group, it stays private to the user.
- A disk that sets every file's permissions itself counts as more open if they'd let anyone else
  read or write OLD who can't do so with the old file.
- An earlier OLD that the user may not write isn't replaced, and the compile fails.
