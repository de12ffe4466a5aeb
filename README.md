# zonecells

Compiles restaurants' overlapping delivery zones into a tree of map squares, and says who delivers
to an address by reading just a few records of that file.

Build it with `stet release -o out/zonecells`. Then save this as town.zones:

    # Each outline belongs to the restaurant above it, and each hole to the outline above it.
    restaurant Luigi's Pizza
    outline 0,0 100,0 100,100 0,100
    hole 40,40 60,40 60,60 40,60

    restaurant Golden Wok
    outline -50,20 70,20 70,140

and run:

    $ out/zonecells compile town.zones -o town.cells --max-edges 2
    2 zones, 37 squares, minimum size 1
    610 bytes written
    $ out/zonecells lookup town.cells 30 30
    Golden Wok
    Luigi's Pizza
    203 bytes read

A restaurant can have several outlines. Coordinates are whole numbers from -2^61 to 2^61 - 1. A point
on the boundary of an outline or a hole counts as inside the zone. The exit code is 1 for a mistake
in the zones or a damaged cell file, and 2 for a wrong command line or a file that can't be read or
written. [FORMAT.md](FORMAT.md) describes the cell file.

## Options
A square is divided while it has more than `--max-edges` edges (32 by default), and is wider than
`--min-size` (by default the map's width / 4096, and at least 1). Lower values make a larger file,
of which a lookup usually reads less. Neither changes an answer.

A border that more than `--max-edges` zones share is divided down to the minimum size all along its
length, so a tiny `--min-size` on a vast map can take a very long time.

With the defaults, a crowded city of 10,000 zones and 680,000 edges compiles in about 4 seconds and
450 MB of memory, to a file of 170 MB. A lookup that finds 300 restaurants reads about 6 KB of it.

## What's proved
These hold for any zones and any limits. "The outlines" means the even-odd rule with boundaries
included, as `serves` in src/zones.stet states it.
- Each undivided square that a compile hands over to be written gives exactly the outlines'
  answer at every point in it. So the limits can't change what a square answers.
- No address that's served is outside the map's square, and a lookup on the map ends in a square
  that holds its address.
- A square is divided exactly when it has too many edges and is above the minimum size. Every edge
  that it keeps, and so counts, touches it.
- For a rectangular zone with a rectangular hole, the outlines' answer is the obvious one.

The build also checks that a lookup changes no file.

## What's only tested
- Reading the zones' text, matching restaurants to their names, and printing them.
- The file: that squares read back as they were written, that links lead to the right quarters, that
  identical lists are stored once, and that a lookup reads only what it needs and counts it rightly.
  Whole lookups are compared with a plain model on generated maps, and test/audit.py checks the
  files with a reader of its own.
- That a compile which fails, is killed or loses power leaves the old file or the new one.

## What's checked as it runs
Each record that a lookup reads has to match its CRC-32 and make sense, or the lookup is refused.
That catches accidents, but not someone who rewrites the checksums too.
