"""The scripts' ways to run the built program, whose path is in PROGRAM."""
import os
import subprocess
from subprocess import PIPE

PATIENCE = 60  # seconds


def command(arguments):
    return [os.environ["PROGRAM"], *map(str, arguments)]


def start(*arguments, stdin=PIPE, stdout=PIPE, text=False):
    """Returns the running process. Its pipes aren't buffered."""
    return subprocess.Popen(command(arguments), stdin=stdin, stdout=stdout, stderr=PIPE, text=text,
                            bufsize=0)


def run(*arguments, check=True, stdout=PIPE, **options):
    """Returns how it ended. With `check`, it has to succeed."""
    ended = subprocess.run(command(arguments), stdout=stdout, stderr=PIPE, **options)
    assert ended.returncode == 0 or not check, (arguments, ended.returncode, ended.stderr)
    return ended


def lines_from(*arguments):
    return run(*arguments, text=True).stdout.splitlines()


def look_up(cells, x, y):
    """Returns the restaurants, and the number of bytes read."""
    *names, last_line = lines_from("lookup", cells, x, y)
    size = int(last_line.split()[0])
    assert last_line == f"{size} bytes read"
    return names, size
