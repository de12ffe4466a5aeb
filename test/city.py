#!/usr/bin/env python3
"""Compiles a crowded city, and checks that lookups are right and read little of its file.

The city is 30 km wide on a grid of metres. Its 10,000 zones have 680,000 edges between them, and
about 300 zones overlap at a typical address.
"""
import math
import random

from program import look_up, run

rng = random.Random(1)


def blob(x, y, radius, vertex_count):
    phase = rng.uniform(0, math.tau)
    angles = [i * math.tau / vertex_count for i in range(vertex_count)]
    reaches = [radius * (1 + 0.2 * math.sin(5 * angle + phase)) for angle in angles]
    return [(round(x + reach * math.cos(angle)), round(y + reach * math.sin(angle)))
            for angle, reach in zip(angles, reaches)]


def place(ring, x, y):
    """Returns 1 inside the ring, 0 on it and -1 outside, by its winding number."""
    winding = 0
    for (ax, ay), (bx, by) in zip(ring, ring[1:] + ring[:1]):
        area = (ax - x) * (by - y) - (ay - y) * (bx - x)
        if area == 0 and (ax - x) * (bx - x) + (ay - y) * (by - y) <= 0:
            return 0
        winding += (ax <= x < bx and area < 0) - (bx <= x < ax and area > 0)
    return 1 if winding else -1


zones = []
with open("zones", "w") as text:
    for number in range(10_000):
        x, y = rng.randrange(30_000), rng.randrange(30_000)
        outline, hole = blob(x, y, rng.uniform(1500, 4000), 60), blob(x + 300, y, 200, 8)
        zones.append((f"Kitchen {number}", (x, y), outline, hole))
        print(f"restaurant Kitchen {number}", file=text)
        print("outline", *(f"{x},{y}" for x, y in outline), file=text)
        print("hole", *(f"{x},{y}" for x, y in hole), file=text)

run("compile", "zones", "-o", "cells")

for _, (centre_x, centre_y), outline, hole in rng.sample(zones, 10):
    for x, y in [outline[7], hole[3], (centre_x + 300, centre_y)]:
        expected = sorted(name for name, centre, outer, inner in zones
                          if math.dist(centre, (x, y)) < 5000
                          and place(outer, x, y) >= 0 >= place(inner, x, y))
        names, size = look_up("cells", x, y)
        assert names == expected, (x, y)
        assert size < 10_000, size
