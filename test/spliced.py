#!/usr/bin/env python3
"""Mixes the files of two maps that are nearly alike, as an interrupted copy would, and checks that
each lookup is refused or right."""
import random

from made_up_zones import blob, write_city
from program import run

PAGE = 4096
rng = random.Random(1)


def restaurant(number):
    centre, radius = (rng.randrange(10_000), rng.randrange(10_000)), rng.randint(500, 2000)
    return f"Kitchen {number}", [(blob(centre, 30, lambda _: radius * rng.uniform(0.8, 1.2)), [])]


def compiled(city):
    write_city("zones", city)
    run("compile", "zones", "-o", "cells")
    with open("cells", "rb") as file:
        return file.read()


def answers(data):
    """Returns what each lookup prints, or None where it's refused as damaged."""
    with open("cells", "wb") as file:
        file.write(data)
    lookups = [run("lookup", "cells", x, y, check=False) for x, y in addresses]
    for ended in lookups:
        is_refused = ended.returncode == 1 and b"damaged" in ended.stderr
        assert ended.returncode == 0 or is_refused, ended
    return [None if ended.returncode else ended.stdout for ended in lookups]


city = [restaurant(number) for number in range(300)]
addresses = [(rng.randrange(10_000), rng.randrange(10_000)) for _ in range(300)]
first, second = compiled(city), compiled(city[:-1])
assert compiled(city) == first
expected = answers(first)
assert None not in expected

assert set(answers(second[:PAGE] + first[PAGE:])) == {None}
assert set(answers(second + first[len(second):])) == {None}

# With the start and the end left alone, only the lookups that read these pages can tell.
for start, end in [(PAGE, 2 * PAGE), (4 * PAGE, 8 * PAGE), (len(second) // 2, len(second) - PAGE)]:
    given = answers(first[:start] + second[start:end] + first[end:])
    assert None in given and all(answer in (None, right) for answer, right in zip(given, expected))
