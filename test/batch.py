#!/usr/bin/env python3
"""Runs batches on real pipes and files: as a service would, on a long list, and with streams that
fail."""
import os
import re
import select
import subprocess
import time

from program import PATIENCE, run, start


def compile_zone(name, cells):
    with open("zones", "w") as text:
        text.write(f"restaurant {name}\noutline 0,0 100,0 0,100\n")
    run("compile", "zones", "-o", cells, "--max-edges", 1)


def ask(service, lines):
    service.stdin.write(lines)
    assert select.select([service.stdout], [], [], PATIENCE)[0], f"no answer to {lines[-20:]}"
    return service.stdout.readline()


def measure(process, page, field):
    with open(f"/proc/{process.pid}/{page}") as text:
        return int(re.search(rf"{field}:\s*(\d+)", text.read())[1])


def check_service():
    compile_zone("Wok", "cells")
    compile_zone("Deli", "old")
    service = start("batch", "cells", "--since=old")
    assert ask(service, b"a 1,1\nb 2") == b"a\t-Deli\t+Wok\n"

    compile_zone("Pho", "cells")
    compile_zone("Pho", "old")
    assert ask(service, b",2\n") == b"b\t-Deli\t+Wok\n"

    output, summary = service.communicate(timeout=PATIENCE)
    assert service.returncode == 0 and not output
    assert summary.startswith(b"2 addresses, 2 changed, ")


def unreported_bytes(lines, *arguments):
    """Returns the system's count of the bytes that a batch reads, less its list and its own count.
    What's left is the loading of the program."""
    service = start("batch", *arguments)
    lines += b"wrong\n"
    answer = ask(service, lines)
    while not answer.startswith(b"#"):
        answer = service.stdout.readline()

    counted = measure(service, "io", "rchar")
    return counted - len(lines) - int(service.communicate(timeout=PATIENCE)[1].split()[-3])


def check_bytes_read():
    compile_zone("Wok", "cells")
    compile_zone("Long " * 20 + "Deli", "old")
    counts = {unreported_bytes(lines, *arguments)
              for lines in [b"", b"a 1,1\n", b"a 1,1\nb 50,50\nc 99,99\nd -1,0\n" * 9]
              for arguments in [["cells"], ["old"], ["cells", "--since", "old"]]}
    assert len(counts) == 1, counts


def check_memory():
    compile_zone("Wok", "cells")
    with open("zones", "a") as text:
        text.write("restaurant Kiosk\noutline -9,-9 -5,-9 -9,-5\n")
    run("compile", "zones", "-o", "old")

    service, peaks = start("batch", "cells", "--since", "old"), []
    for part in range(10):
        lines = "".join(f"c{part}-{i} {i % 101},{i % 103}\n" for i in range(100_000))
        assert ask(service, f"{lines}end -9,-9\n".encode()) == b"end\t-Kiosk\n"
        peaks.append(measure(service, "status", "VmHWM"))

    assert service.communicate(timeout=PATIENCE)[1].startswith(b"1000010 addresses, 10 changed, ")
    assert peaks[-1] < peaks[0] + 1024, peaks  # KB


def check_slow_reader():
    """A service's pipes may not block. A reader that's only slow still gets every answer."""
    with open("list", "w") as text:
        text.write("a 1,1\n" * 100_000)

    reader, writer = os.pipe()
    os.set_blocking(writer, False)
    with open("list") as addresses, open(reader, "rb") as answers:
        process = start("batch", "cells", stdin=addresses, stdout=writer)
        os.close(writer)
        time.sleep(3)
        assert answers.read() == b"a\tWok\n" * 100_000
    assert process.wait(PATIENCE) == 0


def closed_pipe():
    reader, writer = os.pipe()
    os.close(reader)
    return writer


def ending(process):
    return process.wait(PATIENCE), process.stderr.read()


def check_lost_output():
    for output in [closed_pipe(), os.open("/dev/full", os.O_WRONLY)]:
        code, message = ending(start("lookup", "cells", "1", "1", stdout=output))
        assert code != 0

        # It mustn't wait for its input to end.
        process = start("batch", "cells", stdout=output)
        process.stdin.write(b"a 1,1\n")
        assert ending(process) == (code, message)

        for lines in [b"a 1,1", b"wrong"]:
            process = start("batch", "cells", stdout=output)
            errors = process.communicate(lines, timeout=PATIENCE)[1]
            assert process.returncode == code and errors.endswith(message), errors
            assert b"bytes read" not in errors


def check_unreadable_input():
    for redirection in ["< .", "<&-", "0> list"]:
        ended = subprocess.run(f'"$PROGRAM" batch cells {redirection}', shell=True,
                               capture_output=True)
        assert ended.returncode == 2 and b"standard input" in ended.stderr, ended
        assert not ended.stdout and b"bytes read" not in ended.stderr, ended


check_service()
check_bytes_read()
check_memory()
check_slow_reader()
check_lost_output()
check_unreadable_input()
