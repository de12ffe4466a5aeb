# Notes

## Open questions about the spec
None.

The owner has decided all of these:
- **"A binary tree of map squares"** is read as a binary file that holds a tree with four branches
  at each square, since the spec goes on to divide the map into quarters.
- **Which squares have lists?** Only the undivided ones list edges. A zone is listed as covering at
  the largest square that it covers, and that stands for all the squares inside it, which share the
  list. Repeating it in each of them made a crowded city's file several times as large.
- **A square lists its edges by their place** in a table of vertices, and its zones by their place
  in a table of names. Those records count as part of its lists, and a lookup reads no others.
- **A hole's edge** is a boundary of its zone, so a point on it is served. But a hole never adds to
  a zone: where its edge runs outside the outline, or through another hole, nobody is served.
- **An outline or a hole that crosses itself** is accepted, and read by the even-odd rule: a place
  that it goes around twice isn't enclosed.
- **The limits in package.stet** stay. They let a compile write just its output, and OLD.
- **Files in the two earlier formats** are still read, though their records don't say where they
  belong (rule 6).
- **The default minimum size** follows the edges' average length as well as the map's width (rule
  9). So a map with very short edges gets a small default, and a large file.
- **A square whose edges can't be separated** is still divided, down to the minimum size (rule 3).
- **Guarding against accidental damage** is enough. Forged checksums are out of scope (rule 6).
- **A compile that can't print its summary** may exit with an error, though it has saved its file
  (rule 7).
- **Damage to a file's map** is refused when a batch opens the file, even for an empty list.
- **Only the ASCII space and the tab end an ID.** Other spaces are allowed, as they are in a name.
- **A compile that fails or is cut short after its copy** may have replaced the earlier OLD. The old
  file is then under both names.
- **OLD can't be the zones file,** unless there's no old file to keep.
- **A file's size and time of last change** are enough to tell whether it was written to. A writer
  that pauses throughout, or a change in the last instant before a replacement, may be missed.

## Rules that must always hold
1. A lookup names exactly the restaurants whose outlines serve the address, each once. An address
   on a boundary is served, and one inside a hole isn't.
2. Neither the minimum size, default or given, nor the number of edges that's too many ever changes
   which restaurants a lookup names.
3. A square is divided exactly when it has too many edges and is above the minimum size, even where
   that can't separate its edges.
4. A lookup reads only the squares that hold the address, with their lists and the names that it
   prints, and the number of bytes that it reports is the number that it read. It reads no record of
   names twice.
5. A list that several squares have in common is stored once.
6. A file that's damaged by accident is refused, and never gives a wrong answer. A sound record in
   the wrong place, or a part of another file, is caught only in the current format, and not in the
   two earlier ones.
7. A compile that fails or is cut short leaves the previous file as it was, and one that exits with
   1 or 2 hasn't replaced it. There are two exceptions, in which the new file is in place: saving
   fails after the replacement (exit code 3), or the summary can't be printed (101). One that can't
   keep the old file fails, and so doesn't replace it.
8. The same zones, written the same way, and the same limits always give the same file. So a change
   to what's written for them needs a new signature, or rule 6 would miss a mix of old and new.
9. A default minimum size above 1 is never more than a quarter of the average edge's length, however
   far apart the cities lie.
10. Leaving out `--min-size` gives the same file as giving the size that the summary prints.
11. A batch names for each address exactly the restaurants that a single lookup names, whatever came
    before it in the list, and from the file that it opened, even if a compile has replaced that.
12. With `--since`, an address's old restaurants, plus the printed gains and less the printed
    losses, are exactly its new ones. Two files of the same zones show no change.
13. A batch changes no file, and reports exactly the bytes that it read from the cell files. For one
    address or more, that's never more than separate lookups would read together.
14. A batch writes each answer out before it waits for more input, and prints no part of a line for
    an address that meets damage. Its memory doesn't grow with the list's length.
15. When a compile says that it kept the old file, OLD has exactly the bytes of the file that it
    replaced, whatever they were. When it says that there's none to keep, it hasn't touched OLD.
16. The new cell file is the same with `--keep` as without it.
17. A compile never saves zones from a file that it saw change while reading it. It fails with exit
    code 2 and doesn't try again, even if what it read has a mistake.
18. No copy of the old file is ever more open than that file, under any name.
19. If the output is written to once keeping it has begun, the compile fails with exit code 2 and
    doesn't replace it. If that's during the copy, OLD stays as it was too.

## Other rules
- A lookup prints restaurants in the order of their names' bytes. Its last line is always the number
  of bytes read, even if nobody delivers there or the address is off the map.
- Two `restaurant` lines with exactly the same name are one restaurant.
- A name can't hold control characters, or marks that change the direction of text.
- A restaurant needs an outline, and an outline or a hole needs three points. A last point that
  repeats the first is dropped. A file with no restaurants is fine.
- A ring with no area is accepted. Such an outline serves just the points on its edges.
- A `#` only begins a comment at the start of a line. The first mistake stops the compile.
- A line ends with LF or CR LF. A comment with a lone CR inside it is refused, since what follows
  looks like another line.
- A square's size is the number of grid points along its side, which is a power of two. So with a
  minimum size of 10, a square of 16 can still be divided, into squares of 8.
- The default minimum size is the smaller of the map's width / 4096 and a quarter of the edges'
  average length. It's exact, rounded down once at the end, and at least 1. With no zones it's 1.
- That average is over every edge of every outline and hole, once for each zone that has it, even if
  one restaurant has the same zone twice. A point that repeats the one before it makes an edge of
  length 0, which counts, unless it's a last point that's dropped.
- An edge counts toward a square once for each ring that has it. It doesn't count if the square is
  wholly outside its zone's outline, or wholly inside one of that zone's holes.
- The bytes written and read depend on the file's format, and may change with it.
- A compile's summary counts the undivided squares. There's no summary if the output is a stream
  such as /dev/stdout, since it could end up in the cell file. A named pipe is refused as the
  output.
- Exit code 3 is also given for a first file, and if a rename fails on a disk that's too broken to
  show whether it happened.
- A message about the output or OLD names it as it was given, and not where its link leads.
- A compile refuses to write over its own input, as the output or as OLD.
- OLD and the output are the same file if they're hard links of one, or if both names lead to one
  place, even where there's no file yet. That and a stream are refused before the zones are read.
- For `--keep`, any pipe, socket or device is a stream, and so is a redirected /dev/stdout.
- A symbolic link, as OLD or as the output, is followed and stays a link.
- The links to the output are followed once, after the zones are read. If one is switched later, the
  compile still replaces and keeps the file that it first found.
- Compiles that keep one file take turns, by a lock on it, if its disk has locks. One without
  `--keep` never waits. So if that saves in the instant before another replaces the output, its file
  is lost and not kept. The same goes for two that both find no old file.
- Keeping begins once a compile has that lock. What was written to the output before then is kept.
- OLD gets the old file's time of last change, its group and its permissions. If it can't be given
  those permissions or that group, it stays private to the user.
- A disk that sets every file's permissions itself, such as FAT, is refused for OLD if they'd let
  anyone else read or write it who can't do so with the old file.
- An earlier OLD that the user may not write isn't replaced, and the compile fails.
- OLD's folder isn't made if it's missing.
- In a list of addresses, only spaces and tabs can come between the ID and the point, and nothing
  can follow the point. A line that begins with `#` is a comment, so no ID does.
- A comment in a list is refused where one in a zones file is: if it isn't UTF-8, or has a lone CR.
- A line of a list can be any length, and a batch holds one whole line at a time.
- With `--since`, CELLS is opened and read before OLD, so it's the one named if both are at fault.
- A batch's summary has no commas in its numbers, and counts an address each time that it's listed.
  There's none if the run stops early, or if any of its output was lost.
- What stops a batch sets its exit code, even if lines were refused before that.
