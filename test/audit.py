#!/usr/bin/env python3
"""Checks the built program's files from outside, with a reader that's written from FORMAT.md.

Each map is compiled with several limits. Every square of each file is then checked against the
outlines and the rule for dividing, and lookups are compared with the outlines and with the sizes of
the records they need.
"""
import math
import random
from collections import namedtuple
from fractions import Fraction

from program import look_up, run

LOWEST, HIGHEST = -2**61, 2**61 - 1
rng = random.Random(1)


def edges_of(ring):
    return list(zip(ring, ring[1:] + ring[:1]))


def touches(edge, x, y, width):
    """Clips the edge to the square, and says whether any of it is left."""
    first, last = 0, 1
    for start, end, low in zip(*edge, (x, y)):
        high = low + width - 1
        if max(start, end) < low or min(start, end) > high:
            return False
        if start != end:
            times = [Fraction(side - start, end - start) for side in (low, high)]
            first, last = max(first, min(times)), min(last, max(times))
    return first <= last


def place(ring, x, y):
    """Returns 1 inside the ring, 0 on it and -1 outside. The ray goes north, unlike the program's."""
    result = -1
    for (ax, ay), (bx, by) in edges_of(ring):
        if touches(((ax, ay), (bx, by)), x, y, 1):
            return 0
        if (ax < x) != (bx < x) and ay + Fraction((x - ax) * (by - ay), bx - ax) > y:
            result = -result
    return result


def names_at(zones, x, y):
    return sorted({name for name, outline, holes in zones
                   if place(outline, x, y) >= 0 and all(place(hole, x, y) <= 0 for hole in holes)})


def edges_needed(rings, x, y, width):
    """Returns a zone's edges that touch a square, unless it can't serve any of that square, and
    whether it covers the square."""
    edges = [[edge for edge in edges_of(ring) if touches(edge, x, y, width)] for ring in rings]
    whole = [0 if touching else place(ring, x, y) for ring, touching in zip(rings, edges)]
    if whole[0] == -1 or 1 in whole[1:]:
        return [], False
    return sum(edges, []), not any(edges)


def crc_of_byte(crc):
    for _ in range(8):
        crc = crc >> 1 ^ 0x82F63B78 * (crc & 1)
    return crc


CRC_TABLE = [crc_of_byte(byte) for byte in range(256)]


def crc32c(data):
    crc = 0xFFFFFFFF
    for byte in data:
        crc = crc >> 8 ^ CRC_TABLE[crc & 255 ^ byte]
    return crc ^ 0xFFFFFFFF


class Body:
    def __init__(self, data):
        self.data = data

    def take(self, size):
        assert size <= len(self.data)
        taken, self.data = self.data[:size], self.data[size:]
        return taken

    def field(self, size):
        return int.from_bytes(self.take(size), "little")

    def number(self):
        return self.field((self.data[0] & 7) + 1) >> 3

    def link(self, size=None):
        size = self.number() if size is None else size
        return (self.number(), size) if size else None

    def point(self):
        return self.field(8) + LOWEST, self.field(8) + LOWEST


Table = namedtuple("Table", "at size count")
Square = namedtuple("Square", "x y width covering is_divided contents bits_link")


def id_size(table):
    return (max(table.count - 1, 1).bit_length() + 7) // 8


def slot(table, index):
    assert index < table.count
    return table.at + index * (table.size + 4), table.size


def size_of(*links):
    return sum(link[1] + 4 for link in links if link)


class CellFile:
    def __init__(self, path):
        with open(path, "rb") as file:
            self.data = file.read()
        assert self.data[:8] == b"ZCELLS3\n"
        self.stamp = int.from_bytes(self.data[8:12], "little")
        self.checked, self.links_by_body = set(), {}
        self.map = (len(self.data) - 5 - self.data[-1], self.data[-1])
        body = self.body(self.map)
        assert body.number() == self.map[0]
        (x, y), width = body.point(), 2 ** body.number()
        self.names, self.vertices = [Table(*body.link(), body.number()) for _ in range(2)]
        self.lowest, self.coordinate_size, self.ring_bits = body.point(), body.number(), body.number()
        self.root = self.entry(body, x, y, width)

    def body(self, link, kind=None):
        """Returns a record's body. No two records of one kind may have the same."""
        if not link:
            return Body(b"")
        start, end = link[0], sum(link)
        data = self.data[start:end]
        if link not in self.checked:
            seal = (self.stamp + start + (start >> 32)) % 2**32
            assert crc32c(data) ^ seal == int.from_bytes(self.data[end:end + 4], "little")
            self.checked.add(link)
        if kind:
            assert self.links_by_body.setdefault((kind, data), link) == link, f"{kind} stored twice"
        return Body(data)

    def entry(self, body, x, y, width):
        covering, heading = body.link(), body.number()
        is_divided, contents, bits_link = heading % 2, body.link(heading // 2), None
        if contents and not is_divided:
            if contents[1] <= 56 * id_size(self.vertices):
                body.number()
            else:
                bits_link = body.link()
        return Square(x, y, width, covering, is_divided, contents, bits_link)

    def quarters(self, square):
        if not square.is_divided:
            return []
        body, half = self.body(square.contents, "square"), square.width // 2
        return [self.entry(body, square.x + i % 2 * half, square.y + i // 2 * half, half)
                for i in range(4)]

    def ids(self, link, kind, table):
        body, ids = self.body(link, kind), []
        while body.data:
            ids.append(body.field(id_size(table)))
        return ids

    def covering(self, square):
        return self.ids(square.covering, "covering list", self.names)

    def edges(self, square):
        return self.ids(square.contents, "edge list", self.vertices)

    def vertex(self, index):
        """Returns a point, its shape, and its ring's place in that shape."""
        body = self.body(slot(self.vertices, index))
        point = tuple(lowest + body.field(self.coordinate_size) for lowest in self.lowest)
        return point, *divmod(body.field(len(body.data)), 2 ** self.ring_bits)

    def rings_by_shape(self):
        shapes = [{} for _ in range(self.names.count)]
        for point, shape, ring in map(self.vertex, range(self.vertices.count)):
            shapes[shape].setdefault(ring, []).append(point)
        return [[rings[ring][:-1] for ring in range(len(rings))] for rings in shapes]

    def name_links(self, link):
        """Returns this link, and all those that its names lead to."""
        body, links = self.body(link), [link]
        while body.data and (heading := body.number()):
            if heading % 2:
                links += self.name_links(body.link(heading // 2))
            else:
                body.number()
                body.take(heading // 2)
        return links

    def bytes_needed(self, x, y, shapes):
        links, squares = [self.map], [self.root]
        while found := [s for s in squares if 0 <= x - s.x < s.width and 0 <= y - s.y < s.width]:
            square = found[0]
            links += [square.covering, square.contents, square.bits_link]
            squares = self.quarters(square)
            if not squares:
                ends = {edge + step for edge in self.edges(square) for step in (0, 1)}
                links += [slot(self.vertices, vertex) for vertex in ends]
        links += {link for shape, rings in enumerate(shapes)
                  if names_at([("", rings[0], rings[1:])], x, y)
                  for link in self.name_links(slot(self.names, shape))}
        return len(b"ZCELLS3\n") + 4 + 1 + size_of(*links)


def check_square(file, square, shapes, zones, limits, covering_above):
    """Checks a square's lists and whether it's divided, and then does the same for its quarters."""
    x, y, width = square[:3]
    needed, covering = [], []
    for shape, rings in enumerate(shapes):
        edges, covers = edges_needed(rings, x, y, width)
        needed += [(shape, edge) for edge in edges]
        covering += [shape] * covers
    assert sorted(covering_above + file.covering(square)) == covering, square

    count = sum(len(edges_needed([outline] + holes, x, y, width)[0]) for _, outline, holes in zones)
    assert square.is_divided == (count > limits[0] and width > limits[1]), square
    if not square.is_divided:
        ends = [(file.vertex(edge), file.vertex(edge + 1)) for edge in file.edges(square)]
        assert [(start[1], (start[0], end[0])) for start, end in ends] == needed, square
    for quarter in file.quarters(square):
        check_square(file, quarter, shapes, zones, limits, covering)


def addresses(zones):
    """Yields vertices and other points on edges, and points that are one step from them."""
    edges = [edge for _, outline, holes in zones for ring in [outline] + holes
             for edge in edges_of(ring)]
    for (ax, ay), (bx, by) in rng.sample(edges, 12):
        steps = math.gcd(bx - ax, by - ay) or 1
        step = rng.randint(0, steps)
        x, y = ax + (bx - ax) // steps * step, ay + (by - ay) // steps * step
        for near in [(x, y), (x + 1, y), (x, y - 1), ((ax + bx) // 2, (ay + by) // 2)]:
            if all(LOWEST <= coordinate <= HIGHEST for coordinate in near):
                yield near


def check_map(pick_coordinate, all_limits, has_copy=False):
    def ring():
        points = [(pick_coordinate(), pick_coordinate()) for _ in range(rng.randint(3, 5))]
        return points if points[0] != points[-1] else ring()

    zones = [(f"Café {rng.randrange(4)}", ring(), [ring() for _ in range(rng.randrange(3))])
             for _ in range(5)]
    if has_copy:
        zones += [("The same zones, under a name that's too long to be kept in a list of names",
                   *zone[1:]) for zone in zones[:3]]
    with open("zones", "w", encoding="utf-8") as text:
        for name, outline, holes in zones:
            print("restaurant", name, file=text)
            for word, points in [("outline", outline)] + [("hole", hole) for hole in holes]:
                print(word, *(f"{x},{y}" for x, y in points), file=text)

    expected = {point: names_at(zones, *point) for point in addresses(zones)}
    for max_edges, min_size in all_limits:
        run("compile", "zones", "-o", "cells", "--max-edges", max_edges, "--min-size", min_size)
        file = CellFile("cells")
        shapes = file.rings_by_shape()
        assert sorted(shapes) == sorted([outline] + holes for _, outline, holes in zones[:5])
        check_square(file, file.root, shapes, zones, (max_edges, min_size), [])
        for (x, y), names in expected.items():
            size = file.bytes_needed(x, y, shapes)
            assert look_up("cells", x, y) == (names, size), (zones, x, y)


for _ in range(4):
    check_map(lambda: rng.randint(-8, 12), [(0, 1), (4, 1), (4, 3), (4, 4), (999, 1)])
    check_map(lambda: rng.randint(-100, 100) * 360, [(8, 1), (2, 5000)])
    check_map(lambda: rng.choice([LOWEST, HIGHEST, rng.randint(LOWEST, HIGHEST)]),
              [(6, 2**58), (6, 2**62)])
    check_map(lambda: HIGHEST - rng.randrange(20), [(3, 1)])
    check_map(lambda: rng.randint(-60, 60), [(0, 1), (8, 2)], has_copy=True)
