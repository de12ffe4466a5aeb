#!/usr/bin/env python3
"""Keeps old files on a real machine: with streams, links, another disk, a large file, and many
compiles at once."""
import os
import random
import tempfile
from pathlib import Path
from subprocess import DEVNULL, PIPE

from program import PATIENCE, run, start

BEFORE, EARLIER = b"the old file", b"something older"


def write_zones(path, name):
    Path(path).write_text(f"restaurant {name}\noutline 0,0 100,0 0,100\n")


def plain_cells(zones):
    return run("compile", zones, "-o", "/dev/stdout").stdout


def start_keeping(out, keep, zones="zones", stdout=PIPE):
    return start("compile", zones, "-o", out, "--keep", keep, stdin=DEVNULL, stdout=stdout)


def expect_kept(process, keep):
    output, errors = process.communicate(timeout=PATIENCE)
    assert process.returncode == 0 and not errors, errors
    assert output.splitlines()[2:] == [b"kept the old file as " + os.fsencode(keep)], output


def expect_refused(out, keep, at_fault):
    """Tries it with standard output as a pipe, and as a file."""
    Path("cells").write_bytes(BEFORE)
    Path("old").write_bytes(EARLIER)
    with open("printed", "wb") as printed:
        names = set(os.listdir())
        for stdout in PIPE, printed:
            process = start_keeping(out, keep, stdout=stdout)
            output, errors = process.communicate(timeout=PATIENCE)
            assert process.returncode == 2 and f"zonecells: {at_fault}" in errors.decode(), errors
            assert not output and not Path("printed").read_bytes()
            assert Path("cells").read_bytes() == BEFORE and Path("old").read_bytes() == EARLIER
            assert set(os.listdir()) == names


def check_streams():
    os.mkfifo("pipe")
    os.symlink("/dev/stdout", "stdout_link")
    os.symlink("/dev/null", "null_link")
    for stream in ["/dev/stdout", "/dev/stderr", "/dev/stdin", "/dev/fd/1", "/proc/self/fd/1",
                   "/dev/null", "pipe", "stdout_link", "null_link"]:
        expect_refused(stream, "old", stream)
        expect_refused("cells", stream, stream)
        expect_refused("first", stream, stream)


def check_one_file():
    os.link("cells", "hard")
    os.symlink(".", "here")
    os.symlink("first", "dangling")
    for one, other in [("cells", "hard"), ("cells", "here/cells"), ("first", "here/first"),
                       ("first", os.path.abspath("first")), ("first", "dangling")]:
        expect_refused(one, other, other)
        expect_refused(other, one, one)


def check_links_and_names(elsewhere):
    os.symlink("cells", "cells_link")
    os.symlink(f"{elsewhere}/linked", "old_link")
    for keep in "old_link", f"{elsewhere}//./old", os.fsdecode(b"not \xff UTF-8"):
        Path("cells").write_bytes(BEFORE)
        expect_kept(start_keeping("cells_link", keep), keep)
        assert Path(keep).read_bytes() == BEFORE
        assert Path("cells").read_bytes() == plain_cells("zones")

    assert os.path.islink("cells_link") and os.path.islink("old_link")


def check_piped_zones():
    Path("cells").write_bytes(b"")
    output = run("compile", "/dev/stdin", "-o", "cells", "--keep", "old",
                 input=Path("zones").read_bytes()).stdout
    assert output.endswith(b"kept the old file as old\n"), output
    assert Path("old").read_bytes() == b"" and Path("cells").read_bytes() == plain_cells("zones")


def check_large_file():
    """The old file is about as large as a city's."""
    contents = random.Random(1).randbytes(100_000_003)
    Path("cells").write_bytes(contents)
    expect_kept(start_keeping("cells", "old"), "old")
    assert Path("old").read_bytes() == contents


def check_many_at_once():
    """Each compile keeps another's file under a name of its own, so that none is lost."""
    numbers = range(24)
    Path("cells").write_bytes(BEFORE)
    for n in numbers:
        write_zones(f"zones{n}", f"Kitchen {n}")

    processes = [start_keeping("cells", f"old{n}", f"zones{n}") for n in numbers]
    for n, process in enumerate(processes):
        expect_kept(process, f"old{n}")

    found = [Path(name).read_bytes() for name in ["cells", *(f"old{n}" for n in numbers)]]
    assert sorted(found) == sorted([BEFORE, *(plain_cells(f"zones{n}") for n in numbers)])


write_zones("zones", "Wok")
check_streams()
check_one_file()

# Where there's a /dev/shm, it's a disk of its own.
other_disk = "/dev/shm" if os.access("/dev/shm", os.W_OK) else "."
with tempfile.TemporaryDirectory(dir=other_disk) as folder:
    check_links_and_names(folder)

check_piped_zones()
check_large_file()
check_many_at_once()
