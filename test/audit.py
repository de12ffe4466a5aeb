#!/usr/bin/env python3
"""Checks the built program's files from outside, with a reader that's written from FORMAT.md.

Each map is compiled with several limits. Every square of each file is then checked against the rule
for dividing, and lookups are compared with the outlines and with the sizes of the records they need.
"""
import math
import os
import random
import subprocess
import zlib
from fractions import Fraction

PROGRAM = os.environ["PROGRAM"]
LOWEST, HIGHEST = -2**61, 2**61 - 1
HEADER_SIZE = 20
rng = random.Random(1)


def run(*arguments):
    command = [PROGRAM, *map(str, arguments)]
    return subprocess.run(command, check=True, capture_output=True, text=True).stdout.splitlines()


def edges_of(ring):
    return list(zip(ring, ring[1:] + ring[:1]))


def touches(edge, x, y, width):
    """Clips the edge to the square, and says whether any of it is left."""
    first, last = 0, 1
    for start, end, low in zip(*edge, (x, y)):
        high = low + width - 1
        if max(start, end) < low or min(start, end) > high:
            return False
        if start != end:
            times = [Fraction(side - start, end - start) for side in (low, high)]
            first, last = max(first, min(times)), min(last, max(times))
    return first <= last


def place(ring, x, y):
    """Returns 1 inside the ring, 0 on it and -1 outside. The ray goes north, unlike the program's."""
    result = -1
    for (ax, ay), (bx, by) in edges_of(ring):
        if touches(((ax, ay), (bx, by)), x, y, 1):
            return 0
        if (ax < x) != (bx < x) and ay + Fraction((x - ax) * (by - ay), bx - ax) > y:
            result = -result
    return result


def names_at(zones, x, y):
    return sorted({name for name, outline, holes in zones
                   if place(outline, x, y) >= 0 and all(place(hole, x, y) <= 0 for hole in holes)})


def edges_needed(zones, x, y, width):
    """Counts the edges that touch a square, apart from those of zones that can't serve any of it."""
    total = 0
    for _, outline, holes in zones:
        rings = [outline] + holes
        counts = [sum(touches(edge, x, y, width) for edge in edges_of(ring)) for ring in rings]
        whole = [place(ring, x, y) if count == 0 else 0 for ring, count in zip(rings, counts)]
        if whole[0] != -1 and 1 not in whole[1:]:
            total += sum(counts)
    return total


def numbers(data):
    number = shift = 0
    for byte in data:
        number |= (byte & 127) << shift
        shift += 7
        if byte < 128:
            yield number
            number = shift = 0


class CellFile:
    def __init__(self, path):
        with open(path, "rb") as file:
            data = file.read()
        assert data[:8] == b"ZCELLS1\n"
        self.bodies, self.sizes = {}, {}
        at = HEADER_SIZE
        while at < len(data):
            size = next(numbers(data[at:at + 5]))
            start = at + max(1, (size.bit_length() + 6) // 7)
            end = start + size
            assert zlib.crc32(data[at:end]) == int.from_bytes(data[end:end + 4], "little")
            self.bodies[at], self.sizes[at] = data[start:end], end + 4 - at
            at = end + 4
        assert len(set(self.bodies.values())) == len(self.bodies), "a record is stored twice"

        self.start = int.from_bytes(data[8:16], "little")
        x, y, width, link = numbers(self.bodies[self.start])
        self.root = (link, x >> 1 ^ -(x & 1), y >> 1 ^ -(y & 1), width)

    def quarters(self, link, x, y, width):
        tag, *links = numbers(self.bodies[link])
        half = width // 2
        return [] if tag else [(quarter, x + i % 2 * half, y + i // 2 * half, half)
                               for i, quarter in enumerate(links)]

    def lists(self, link):
        fields = numbers(self.bodies[link][1:])
        return next(fields), next(fields)

    def edge_count(self, link):
        fields, total = numbers(self.bodies[self.lists(link)[1]]), 0
        for _restaurant in fields:
            for _ring in range(1 + next(fields)):
                count = next(fields)
                total += count
                for _coordinate in range(4 * count):
                    next(fields)
        return total

    def bytes_needed(self, x, y, names):
        links, squares = [self.start], [self.root]
        while found := [s for s in squares if 0 <= x - s[1] < s[3] and 0 <= y - s[2] < s[3]]:
            links.append(found[0][0])
            squares = self.quarters(*found[0])
            if not squares:
                links += self.lists(links[-1])
        encoded = {name.encode() for name in names}
        links += [link for link, body in self.bodies.items() if body in encoded]
        return HEADER_SIZE + sum(self.sizes[link] for link in links)


def check_dividing(file, square, zones, max_edges, min_size):
    link, x, y, width = square
    needed, quarters = edges_needed(zones, x, y, width), file.quarters(*square)
    assert bool(quarters) == (needed > max_edges and width > min_size), square
    assert quarters or file.edge_count(link) == needed, square
    for quarter in quarters:
        check_dividing(file, quarter, zones, max_edges, min_size)


def addresses(zones):
    """Yields vertices and other points on edges, and points that are one step from them."""
    edges = [edge for _, outline, holes in zones for ring in [outline] + holes
             for edge in edges_of(ring)]
    for (ax, ay), (bx, by) in rng.sample(edges, 12):
        steps = math.gcd(bx - ax, by - ay) or 1
        step = rng.randint(0, steps)
        x, y = ax + (bx - ax) // steps * step, ay + (by - ay) // steps * step
        for near in [(x, y), (x + 1, y), (x, y - 1), ((ax + bx) // 2, (ay + by) // 2)]:
            if all(LOWEST <= coordinate <= HIGHEST for coordinate in near):
                yield near


def check_map(pick_coordinate, all_limits):
    def ring():
        points = [(pick_coordinate(), pick_coordinate()) for _ in range(rng.randint(3, 5))]
        return points if points[0] != points[-1] else ring()

    zones = [(f"Café {rng.randrange(4)}", ring(), [ring() for _ in range(rng.randrange(3))])
             for _ in range(5)]
    with open("zones", "w", encoding="utf-8") as text:
        for name, outline, holes in zones:
            print("restaurant", name, file=text)
            for word, points in [("outline", outline)] + [("hole", hole) for hole in holes]:
                print(word, *(f"{x},{y}" for x, y in points), file=text)

    expected = {point: names_at(zones, *point) for point in addresses(zones)}
    for max_edges, min_size in all_limits:
        run("compile", "zones", "-o", "cells", "--max-edges", max_edges, "--min-size", min_size)
        file = CellFile("cells")
        check_dividing(file, file.root, zones, max_edges, min_size)
        for (x, y), names in expected.items():
            last_line = f"{file.bytes_needed(x, y, names)} bytes read"
            assert run("lookup", "cells", x, y) == names + [last_line], (zones, x, y)


for _ in range(4):
    check_map(lambda: rng.randint(-8, 12), [(0, 1), (4, 1), (4, 3), (4, 4), (999, 1)])
    check_map(lambda: rng.randint(-100, 100) * 360, [(8, 1), (2, 5000)])
    check_map(lambda: rng.choice([LOWEST, HIGHEST, rng.randint(LOWEST, HIGHEST)]),
              [(6, 2**58), (6, 2**62)])
    check_map(lambda: HIGHEST - rng.randrange(20), [(3, 1)])
