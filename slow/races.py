#!/usr/bin/env python3
"""Races a compile against a real `cp` of a city's zones or cells.

Run it on a quiet machine, in an empty folder, with the built program's path in PROGRAM. The gate
doesn't, since a busy machine can pause `cp` throughout a compile, which is then allowed to miss it.
"""
import filecmp
import os
import random
import shutil
import subprocess
import time
from pathlib import Path
from subprocess import DEVNULL, PIPE

PROGRAM = os.environ["PROGRAM"]
TRIES = 20
rng = random.Random(1)


def start(*arguments):
    return subprocess.Popen([PROGRAM, "compile", *arguments], stdout=PIPE, stderr=PIPE, text=True)


def is_refused(run, name):
    output, errors = run.communicate()
    if run.returncode != 0:
        assert run.returncode == 2 and not output, errors
        assert errors == f"zonecells: {name}: it has changed since it was read\n", errors
    return run.returncode != 0


def is_same(one, other):
    filecmp.clear_cache()
    return filecmp.cmp(one, other, shallow=False)


with open("city.zones", "w") as text:
    for number in range(10_000):
        x, y = rng.randrange(10**7, 11 * 10**6), rng.randrange(10**7, 11 * 10**6)
        points = (f"{x + 100 * i},{y + rng.randrange(2000)}" for i in range(150))
        print(f"restaurant {number}\noutline", *points, f"{x},{y + 15_000}", file=text)

Path("small.zones").write_text("restaurant Wok\noutline 0,0 100,0 0,100\n")
subprocess.run([PROGRAM, "compile", "city.zones", "-o", "city.cells"], check=True, stdout=DEVNULL)

for _ in range(TRIES):
    shutil.copy("city.zones", "zones")
    Path("cells").write_text("GOOD")
    run = start("zones", "-o", "cells")
    time.sleep(0.01)
    subprocess.run(["cp", "city.zones", "zones"], check=True)
    if is_refused(run, "zones"):
        assert Path("cells").read_text() == "GOOD"
    else:
        assert is_same("cells", "city.cells")

# A large output takes `cp` a while to empty, and more so if it isn't on the disk yet.
for output, is_synced in [("small.zones", True), ("city.cells", True), ("city.cells", False)]:
    for _ in range(TRIES):
        shutil.copy("city.cells", "old")
        shutil.copy(output, "cells")
        if is_synced:
            os.sync()

        with subprocess.Popen(["cp", "old", "cells"]):
            time.sleep(0.005)
            was_refused = is_refused(start("small.zones", "-o", "cells", "--keep", "old"), "cells")

        assert is_same("cells" if was_refused else "old", "city.cells")
