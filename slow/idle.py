#!/usr/bin/env python3
"""Times the built daemon on a machine that has four processors and nothing else to do.

That takes minutes, so run it by hand: PROGRAM=tmp/main slow/idle.py [WORD]
"""
import contextlib
import os
import socket
import subprocess
import sys
import tempfile
import time

PROGRAM = os.path.abspath(os.environ["PROGRAM"])
PROCESSORS = sorted(os.sched_getaffinity(0))
assert len(PROCESSORS) >= 4, "this needs four processors"

BURSTY = """import random, time
for _ in range(160):
    until = time.process_time() + 0.005
    while time.process_time() < until: pass
    time.sleep(random.uniform(0, 0.04))
"""


def pages_in(path):
    with open(path) as file:
        return [int(line) for line in file]


# Yields a function that sends a request and returns its reply.
@contextlib.contextmanager
def daemon(typesetter, helpers, processors=4):
    with open("helper", "w") as file:
        file.write(f"#!/bin/sh\necho $2 >> begun\n{typesetter}\necho $2 >> finished\necho page $2\n")
    os.chmod("helper", 0o755)
    for path in ["begun", "finished"]:
        open(path, "w").close()
    pin = ["taskset", "-c", ",".join(map(str, PROCESSORS[:processors]))]
    command = [PROGRAM, "-s", "sock", "serve", "--outline", "outline", "--helper", "./helper"]
    process = subprocess.Popen([*pin, *command, "--helpers", str(helpers)], stdout=subprocess.PIPE)
    try:
        assert process.stdout.readline() == b"listening on sock\n"
        with socket.socket(socket.AF_UNIX) as link, link.makefile("rb") as replies:
            link.connect("sock")
            link.settimeout(60)

            def ask(request):
                link.sendall(request.encode() + b"\n")
                kind, rest = replies.readline().split(b" ", 1)
                assert kind == b"ok", rest
                return replies.read(int(rest)).decode().strip()

            yield ask
    finally:
        process.kill()
        process.wait()


def seconds_for(ask, number):
    began = time.monotonic()
    assert ask(f"page ann a {number}") == f"page {number}"
    return time.monotonic() - began


def test_a_helper_that_computes_in_bursts_keeps_its_work():
    for helpers in [1, 4]:
        with daemon(f"{sys.executable} bursty.py", helpers) as ask:
            for number in range(1, 16):
                seconds_for(ask, number)
                time.sleep(0.5)
            begun, report = pages_in("begun"), ask("report")
            assert len(begun) == len(set(begun)), begun
            assert "wasted: 0 (0%)" in report and report.endswith("used 8 of the last 8 guesses"), report


with tempfile.TemporaryDirectory() as folder:
    os.chdir(folder)
    for path, text in [("outline", "a 200\n"), ("bursty.py", BURSTY)]:
        with open(path, "w") as file:
            file.write(text)
    for name, test in list(globals().items()):
        if name.startswith("test_") and "".join(sys.argv[1:]) in name:
            began = time.monotonic()
            test()
            print(f"{name}: {time.monotonic() - began:.1f} s", flush=True)
