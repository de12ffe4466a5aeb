#!/usr/bin/env python3
"""Compiles a crowded city, and checks that lookups are right and read little of its file.

The city is 30 km wide on a grid of metres. Its 10,000 zones have 680,000 edges between them, and
about 300 zones overlap at a typical address.
"""
import math
import random

from made_up_zones import blob, names_at, write_city
from program import look_up, run

rng = random.Random(1)


def wavy_ring(centre, radius, point_count):
    phase = rng.uniform(0, math.tau)
    return blob(centre, point_count, lambda angle: radius * (1 + 0.2 * math.sin(5 * angle + phase)))


city, addresses_by_zone = [], []
for number in range(10_000):
    x, y = rng.randrange(30_000), rng.randrange(30_000)
    park = x + 300, y
    outline, hole = wavy_ring((x, y), rng.uniform(1500, 4000), 60), wavy_ring(park, 200, 8)
    city.append((f"Kitchen {number}", [(outline, [hole])]))
    addresses_by_zone.append([outline.points[7], hole.points[3], park])

write_city("zones", city)
run("compile", "zones", "-o", "cells")

for addresses in rng.sample(addresses_by_zone, 10):
    for x, y in addresses:
        names, size = look_up("cells", x, y)
        assert names == names_at(city, x, y), (x, y)
        assert size < 10_000, size
