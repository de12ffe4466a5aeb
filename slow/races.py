#!/usr/bin/env python3
"""Races a compile against a real `cp` of a city's zones or cells.

Run it on a quiet machine, in an empty folder, with the built program's path in PROGRAM. The gate
doesn't, since a busy machine can pause `cp` throughout a compile, which is then allowed to miss it.
"""
import filecmp
import os
import random
import shutil
import subprocess
import sys
import time
from pathlib import Path

sys.path.append(str(Path(__file__).resolve().parents[1] / "test"))
from program import run, start

TRIES = 20
rng = random.Random(1)


def start_compile(*arguments):
    return start("compile", *arguments, text=True)


def is_refused(process, name):
    output, errors = process.communicate()
    if process.returncode != 0:
        assert process.returncode == 2 and not output, errors
        assert errors == f"zonecells: {name}: it has changed since it was read\n", errors
    return process.returncode != 0


def is_same(one, other):
    filecmp.clear_cache()
    return filecmp.cmp(one, other, shallow=False)


with open("city.zones", "w") as text:
    for number in range(10_000):
        x, y = rng.randrange(10**7, 11 * 10**6), rng.randrange(10**7, 11 * 10**6)
        points = (f"{x + 100 * i},{y + rng.randrange(2000)}" for i in range(150))
        print(f"restaurant {number}\noutline", *points, f"{x},{y + 15_000}", file=text)

Path("small.zones").write_text("restaurant Wok\noutline 0,0 100,0 0,100\n")
run("compile", "city.zones", "-o", "city.cells")

for _ in range(TRIES):
    shutil.copy("city.zones", "zones")
    Path("cells").write_text("GOOD")
    process = start_compile("zones", "-o", "cells")
    time.sleep(0.01)
    subprocess.run(["cp", "city.zones", "zones"], check=True)
    if is_refused(process, "zones"):
        assert Path("cells").read_text() == "GOOD"
    else:
        assert is_same("cells", "city.cells")

# A large output takes `cp` a while to empty, and more so if it isn't on the disk yet.
for output, is_synced in [("small.zones", True), ("city.cells", True), ("city.cells", False)]:
    for _ in range(TRIES):
        shutil.copy("city.cells", "old")
        shutil.copy(output, "cells")
        if is_synced:
            os.sync()

        with subprocess.Popen(["cp", "old", "cells"]):
            time.sleep(0.005)
            process = start_compile("small.zones", "-o", "cells", "--keep", "old")
            was_refused = is_refused(process, "cells")

        assert is_same("cells" if was_refused else "old", "city.cells")
