# Notes

## Open questions about the spec
- **"A binary tree of map squares"** is read as a binary file that holds a tree with four branches
  at each square, since the spec goes on to divide the map into quarters.
- **Which squares have lists?** Only the undivided ones list edges. A zone is listed as covering at
  the largest square that it covers, and that stands for all the squares inside it, which share the
  list. Repeating it in each of them made a crowded city's file several times as large.
- **A square lists its edges by their place** in a table of vertices, and its zones by their place
  in a table of names. Those records count as part of its lists, and a lookup reads no others.
- **A hole's edge** is a boundary of its zone, so a point on it is served. But a hole never adds to
  a zone: where its edge runs outside the outline, or through another hole, nobody is served.
- **An outline or a hole that crosses itself** is accepted, and read by the even-odd rule: a place
  that it goes around twice isn't enclosed.
- **Should a lookup still read the two earlier formats?** It does, but their records don't say where
  they belong, so they're an exception to rule 6. With two names swapped in such a file, a lookup
  names the wrong restaurant and exits with 0. Refusing them would make everyone compile again.
- **Should the default minimum size follow the map's width?** It does, so one stray point coarsens
  the whole map. A point 5 billion units from a city took a lookup there from 3 KB to 13 MB of a 19
  MB file, with the same answer. A default that follows the zones' typical size would avoid that.
- **May a square stay whole when dividing can't separate its edges?** Today it's divided down to the
  minimum size. With `--min-size 1`, 33 copies of a square that's 10 million wide take 13 s to
  compile, and the time grows with the width. The spec would allow stopping sooner.

## Rules that must always hold
1. A lookup names exactly the restaurants whose outlines serve the address, each once. An address
   on a boundary is served, and one inside a hole isn't.
2. Changing the minimum size, or the number of edges that's too many, never changes an answer.
3. A square is divided only while it has too many edges and is above the minimum size.
4. A lookup reads only the squares that hold the address, with their lists and the names that it
   prints, and the number of bytes that it reports is the number that it read. It reads no record of
   names twice.
5. A list that several squares have in common is stored once.
6. A damaged file is refused, and never gives a wrong answer. That includes a file with a sound
   record in the wrong place, or with part of another file in it.
7. A compile that fails or is cut short leaves the previous file as it was.
8. The same zones, written the same way, and the same limits always give the same file. So a change
   to what's written for them needs a new signature, or rule 6 would miss a mix of old and new.

## Other rules
- A lookup prints restaurants in the order of their names' bytes. Its last line is always the number
  of bytes read, even if nobody delivers there or the address is off the map.
- Two `restaurant` lines with exactly the same name are one restaurant.
- A name can't hold control characters, or marks that change the direction of text.
- A restaurant needs an outline, and an outline or a hole needs three points. A last point that
  repeats the first is dropped. A file with no restaurants is fine.
- A ring with no area is accepted. Such an outline serves just the points on its edges.
- A `#` only begins a comment at the start of a line. The first mistake stops the compile.
- A line ends with LF or CR LF. A comment with a lone CR inside it is refused, since what follows
  looks like another line.
- A square's size is the number of grid points along its side, which is a power of two. So with a
  minimum size of 10, a square of 16 can still be divided, into squares of 8.
- An edge counts toward a square once for each ring that has it. It doesn't count if the square is
  wholly outside its zone's outline, or wholly inside one of that zone's holes.
- The bytes written and read depend on the file's format, and may change with it.
- A compile's summary counts the undivided squares. There's no summary if the output is a stream
  such as /dev/stdout, since it could end up in the cell file. A named pipe is refused as the
  output.
- The summary is printed after the file is saved. So if it can't be printed, the compile exits with
  an error although the new file is in place.
- A compile refuses to write over its own input.
