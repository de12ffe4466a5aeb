# zonecells

Compiles restaurants' overlapping delivery zones into a tree of map squares, and says who delivers
to an address by reading just a few records of that file.

Build it with `stet release -o out/zonecells`. Then save this as town.zones:

    # Each outline belongs to the restaurant above it, and each hole to the outline above it.
    restaurant Luigi's Pizza
    outline 0,0 100,0 100,100 0,100
    hole 40,40 60,40 60,60 40,60

    restaurant Golden Wok
    outline -50,20 70,20 70,140

and run:

    $ out/zonecells compile town.zones -o town.cells --max-edges 2
    2 zones, 37 squares, minimum size 1
    614 bytes written
    $ out/zonecells lookup town.cells 30 30
    Golden Wok
    Luigi's Pizza
    207 bytes read

A restaurant can have several outlines. Coordinates are whole numbers from -2^61 to 2^61 - 1. A point
on the boundary of an outline or a hole counts as inside the zone. The exit code is 1 for a mistake
in the zones or a damaged cell file, and 2 for a wrong command line or a file that can't be read or
written. [FORMAT.md](FORMAT.md) describes the cell file.

## Options
A square is divided while it has more than `--max-edges` edges (32 by default), and is wider than
`--min-size` (by default the map's width / 4096, and at least 1). Lower values make a larger file,
of which a lookup usually reads less. Neither changes an answer.

A border that more than `--max-edges` zones share is divided down to the minimum size all along its
length, so a tiny `--min-size` on a vast map can take a very long time.

## Speed
test/cities.py makes two cities of 10,000 restaurants. With the defaults, on one core of a shared
2.1 GHz server:

| City | Text | Compile | Memory | Cell file | Lookup |
|-|-|-|-|-|-|
| Ragged outlines, with parks | 28 MB | 0.6 s | 57 MB | 95 MB | 0.6 ms, reading 5 KB |
| Shared postal districts | 48 MB | 0.12 s | 7 MB | 5 MB | 0.55 ms, reading 3.5 KB |

Most of a lookup's time goes to starting the program. It uses no threads, because the runtime that
they need adds about 0.3 ms to every start. A map whose edges are mostly over 20,000 units long
compiles about half as fast, and zones only share their work if they're written the same way.

## What's proved
"The outlines" means the even-odd rule with boundaries included, as `serves` in src/zones.stet
states it.

Of the code that the command runs:
- A lookup on the map ends in a square that holds its address. It then picks exactly the zones that
  cover that square, or whose edges there put the address inside or on a boundary. That those lists
  are the right ones, and are read rightly, is only tested.
- The build checks that a lookup changes no file.

Of the plain compiler in src/v1, for any zones and any limits. **The command doesn't run this one.**
The tests compare it with the fast compiler that the command does run.
- Each undivided square that it hands over to be written gives exactly the outlines' answer at every
  point in it. So the limits can't change what a square answers.
- No address that's served is outside the map's square.
- A square is divided exactly when it has too many edges and is above the minimum size. Every edge
  that it keeps, and so counts, touches it.

And for a rectangular zone with a rectangular hole, the outlines' answer is the obvious one.

## What's only tested
- The fast compiler: that it has the same map, squares, edges and covering zones as the plain one,
  and so gives the outlines' answers whatever the limits are. They're compared on generated maps of
  every scale.
- Reading the zones' text, which is compared with a plain parser, matching restaurants to their
  names, and printing them in order.
- The file: that squares read back as they were written, that links lead to the right quarters, that
  identical lists are stored once, and that a lookup reads only what it needs and counts it rightly.
  Whole lookups are compared with a plain model on generated maps, and test/audit.py checks the
  files with a reader of its own.
- That files in the two earlier formats are still read.
- That a compile which fails, is killed or loses power leaves the old file or the new one.

## What's checked as it runs
Each record that a lookup reads has to match its checksum and make sense, or the lookup is refused.
The checksum covers the record's place and the file's stamp, so a record from elsewhere is refused
too, except in files of the two earlier formats. That catches all but about one accident in four
billion, but not someone who rewrites the checksums too.
