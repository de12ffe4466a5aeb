#!/usr/bin/env python3
"""Compiles the two cities that the program is tuned for, and checks and times lookups in them.

Each has 10,000 restaurants. In one they have ragged outlines with parks as holes, and in the other
they deliver to whole postal districts. To time more lookups than the default, pass their number.

A batch has to give the same answers, and is timed on 200 times as many addresses.

Each is then compiled with one more restaurant, which mustn't make lookups in the city much larger.
"""
import filecmp
import heapq
import math
import random
import shutil
import statistics
import sys
import time
from subprocess import DEVNULL, PIPE

from made_up_zones import Ring, blob, names_at, write_city
from program import lines_from, look_up, run

LOOKUPS = int(sys.argv[1]) if sys.argv[1:] else 100
WIDTH, WEST, SOUTH = 400_000, 13_200_000, 52_300_000
rng = random.Random(1)
FAR_OUTLINES = {
    "another city": "151200000,-33900000 151230000,-33900000 151200000,-33870000",
    "a mistyped point": "13300000,52400000 13310000,52400000 5013300000,52410000",
}


def anywhere():
    return rng.uniform(0, WIDTH), rng.uniform(0, WIDTH)


def restaurants():
    """Yields each one's name and position. Half of them are crowded around eight centres."""
    centres = [[rng.uniform(0.15, 0.85) * WIDTH for _ in "xy"] for _ in range(8)]
    for number in range(10_000):
        crowded = [rng.gauss(coordinate, 15_000) for coordinate in rng.choice(centres)]
        yield f"Restaurant {number}", crowded if number % 2 else anywhere()


def ragged_ring(centre, radius, point_count):
    return blob(centre, point_count, lambda _: radius * rng.uniform(0.88, 1.12), (WEST, SOUTH))


def ragged_city():
    centres = [anywhere() for _ in range(80)]
    parks = [(centre, ragged_ring(centre, rng.uniform(800, 2500), 24)) for centre in centres]
    for name, position in restaurants():
        radius = rng.uniform(15_000, 40_000)
        holes = [park for centre, park in parks if math.dist(centre, position) < 0.8 * radius]
        yield name, [(ragged_ring(position, radius, rng.randint(60, 200)), holes)]


def postal_city():
    """The districts are a crooked grid, in which neighbours have the same points along a border."""
    step = WIDTH / 200
    points = {(x, y): (x * step + rng.uniform(-500, 500), y * step + rng.uniform(-500, 500))
              for x in range(201) for y in range(201)}
    border = ([(i, 0) for i in range(10)] + [(10, i) for i in range(10)]
              + [(10 - i, 10) for i in range(10)] + [(0, 10 - i) for i in range(10)])
    districts = [(points[x + 5, y + 5],
                  Ring([points[x + dx, y + dy] for dx, dy in border], (WEST, SOUTH)))
                 for x in range(0, 200, 10) for y in range(0, 200, 10)]
    for name, position in restaurants():
        nearest = heapq.nsmallest(rng.randint(4, 9), districts,
                                  key=lambda district: math.dist(district[0], position))
        yield name, [(outline, []) for _, outline in nearest]


def check(title, city):
    write_city("zones", city)

    addresses = [(WEST + rng.randrange(WIDTH), SOUTH + rng.randrange(WIDTH)) for _ in range(LOOKUPS)]
    started = time.monotonic()
    summary = lines_from("compile", "zones", "-o", "cells")
    compiled = time.monotonic()
    for x, y in addresses:
        look_up("cells", x, y)
    looked_up = time.monotonic()
    print(f"{title}: {', '.join(summary)} in {compiled - started:.2f} s, "
          f"and {LOOKUPS} lookups in {looked_up - compiled:.2f} s")

    on_borders = [rng.choice(ring.points) for _, [(outline, holes), *_] in rng.sample(city, 10)
                  for ring in [outline] + holes[:1]]
    for x, y in addresses[:10] + on_borders:
        assert look_up("cells", x, y)[0] == names_at(city, x, y), (title, x, y)

    check_batch(title, addresses[:100] + on_borders, (looked_up - compiled) / LOOKUPS)
    check_with_far_outlines(title, addresses[:100])


def batch(addresses, *arguments, stdout=PIPE):
    """Returns how it ended, and the seconds that it took for each address."""
    lines = "".join(f"c{i} {x},{y}\n" for i, (x, y) in enumerate(addresses))
    started = time.monotonic()
    ended = run("batch", *arguments, input=lines, text=True, stdout=stdout)
    return ended, (time.monotonic() - started) / len(addresses)


def check_batch(title, addresses, lookup_time):
    answers = [look_up("cells", x, y) for x, y in addresses]
    ended, _ = batch(addresses, "cells")
    assert ended.stdout.splitlines() == ["\t".join([f"c{i}", *names])
                                         for i, (names, _) in enumerate(answers)], title
    assert int(ended.stderr.split()[-3]) <= sum(size for _, size in answers)

    # These have a generator of their own, so that their number doesn't change the next city.
    spread = random.Random(2)
    many = [(WEST + spread.randrange(WIDTH), SOUTH + spread.randrange(WIDTH))
            for _ in range(200 * LOOKUPS)]
    run("compile", "zones", "-o", "coarse", "--max-edges", 100)
    _, batch_time = batch(many, "cells", stdout=DEVNULL)
    ended, since_time = batch(many, "cells", "--since", "coarse")
    print(f"{title}: a batch of {len(many)} takes {batch_time * 1e6:.0f} us an address, "
          f"and {since_time * 1e6:.0f} us with --since")
    assert not ended.stdout and ended.stderr.startswith(f"{len(many)} addresses, 0 changed, ")
    assert 3 * batch_time < lookup_time, title


def look_up_all(cells, addresses):
    """Returns the names at each address, and the bytes that a typical lookup reads."""
    names, sizes = zip(*(look_up(cells, x, y) for x, y in addresses))
    return names, statistics.median_low(sizes)


def check_with_far_outlines(title, addresses):
    names, size = look_up_all("cells", addresses)
    for kind, outline in FAR_OUTLINES.items():
        shutil.copy("zones", "wide")
        with open("wide", "a") as text:
            print(f"restaurant Far\noutline {outline}", file=text)

        min_size = lines_from("compile", "wide", "-o", "default")[0].split()[-1]
        run("compile", "wide", "-o", "given", "--min-size", min_size)
        assert filecmp.cmp("default", "given", shallow=False), (title, kind)

        wide_names, wide_size = look_up_all("default", addresses)
        print(f"{title}, with {kind}: a lookup reads {wide_size} bytes in place of {size}")
        assert wide_names == names and wide_size < 2 * size, (title, kind)


check("ragged", list(ragged_city()))
check("postal", list(postal_city()))
