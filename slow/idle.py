#!/usr/bin/env python3
"""Times the built daemon on a machine that has four processors and nothing else to do.

That takes minutes, so run it by hand: PROGRAM=tmp/main slow/idle.py [WORD]
"""
import contextlib
import os
import subprocess
import sys
import tempfile
import time

sys.path.insert(0, os.path.join(os.path.dirname(__file__), "..", "test"))
from harness import COMMAND, Client, daemon, run_tests, wait_until, write, write_helper

PROCESSORS = sorted(os.sched_getaffinity(0))
assert len(PROCESSORS) >= 4, "this needs four processors"

BURSTY = """import random, time
for _ in range(160):
    until = time.process_time() + 0.005
    while time.process_time() < until: pass
    time.sleep(random.uniform(0, 0.04))
"""

# Each thread computes for that many seconds. Hashing lets Python's threads run side by side.
THREADS = """import hashlib, sys, threading, time
def compute():
    while time.thread_time() < float(sys.argv[2]): hashlib.sha256(bytes(100_000)).digest()
for _ in range(int(sys.argv[1])): threading.Thread(target=compute).start()
"""

# This computes for 10 ms by the kernel's count, however fast the machine is. Reading stat brings
# that count up to date, where it would otherwise only move at the scheduler's ticks.
BRIEF = """sh -ec 'ran_ns=0; while [ $ran_ns -lt 10000000 ]; do
  read -r _ < /proc/self/stat; read -r ran_ns _ < /proc/self/schedstat
done'"""


def pages_in(path):
    with open(path) as file:
        return [int(line) for line in file]


# Yields a function that sends a request and returns its reply.
@contextlib.contextmanager
def pinned_daemon(typesetter, helpers, processors=4):
    write_helper(f"#!/bin/sh\necho $2 >> begun\n{typesetter}\necho $2 >> finished\necho page $2\n")
    for path in ["begun", "finished"]:
        write(path, "")
    pin = ["taskset", "-c", ",".join(map(str, PROCESSORS[:processors]))]
    with daemon("--helpers", str(helpers), prefix=pin), Client(timeout=60) as viewer:
        yield viewer.ask
    time.sleep(0.5)  # Its helpers take a moment to go.


def seconds_for(ask, number):
    began = time.monotonic()
    assert ask(f"page ann a {number}") == f"page {number}"
    return time.monotonic() - began


def wait_for_pages(numbers):
    wait_until(lambda: set(numbers) <= set(pages_in("finished")), seconds=60)


# Returns the time of the edit, a moment afterward.
def read_and_correct(ask):
    for number in range(1, 5):
        seconds_for(ask, number)
    wait_for_pages([5, 6, 7])
    time.sleep(0.2)
    write("finished", "")
    edited_at = time.monotonic()
    ask("edit a 4")
    time.sleep(0.1)
    return edited_at


def test_other_guesses_give_way_to_one_that_is_taken_over():
    for threads, processors, helpers in [(4, 4, 4), (1, 1, 3), (2, 4, 4), (1, 1, 2)]:
        with pinned_daemon(f"{sys.executable} threads.py {threads} 2", helpers, processors) as ask:
            read_and_correct(ask)
            seconds = seconds_for(ask, 4)
            assert seconds < 3, f"{seconds:.1f} s with {threads} threads on {processors} processors"
            assert ask("report").endswith("used 4 of the last 4 guesses")
            wait_for_pages([5, 6, 7])
            time.sleep(0.2)
            assert all(seconds_for(ask, number) < 0.2 for number in [5, 6, 7])


# The other guess takes half of the processor, so it has two seconds to go.
def test_guesses_give_way_to_a_typesetter_of_many_brief_processes():
    for loop in [f"for _ in $(seq 200); do {BRIEF}; done", "for _ in $(seq 2000); do env true; done"]:
        with pinned_daemon(f"[ $2 -lt 4 ] || {loop}", helpers=2, processors=1) as ask:
            read_and_correct(ask)
            with subprocess.Popen([*COMMAND, "page", "ann", "a", "4"], stdout=subprocess.DEVNULL):
                began = time.monotonic()
                while "still open: 2 " in ask("report"):
                    time.sleep(0.05)
                assert time.monotonic() - began < 2 and not pages_in("finished")


def test_guesses_carry_on_where_there_are_processors_for_all():
    with pinned_daemon(f"{sys.executable} threads.py 1 2", helpers=4) as ask:
        edited_at = read_and_correct(ask)
        seconds_for(ask, 4)
        wait_for_pages([4, 5, 6, 7])
        assert time.monotonic() - edited_at < 3
        assert "wasted: 0 (0%)" in ask("report")


def test_a_helper_that_computes_in_bursts_keeps_its_work():
    one_process = f"{sys.executable} bursty.py"
    many_processes = f"for _ in $(seq 60); do {BRIEF}; sleep 0.04; done"
    for typesetter, helpers in [(one_process, 1), (one_process, 4), (many_processes, 4)]:
        with pinned_daemon(typesetter, helpers) as ask:
            for number in range(1, 16):
                seconds_for(ask, number)
                time.sleep(0.5)
            begun, report = pages_in("begun"), ask("report")
            assert len(begun) == len(set(begun)), begun
            assert "wasted: 0 (0%)" in report and report.endswith("used 8 of the last 8 guesses"), report


with tempfile.TemporaryDirectory() as folder:
    os.chdir(folder)
    write("outline", "a 200\n")
    write("bursty.py", BURSTY)
    write("threads.py", THREADS)
    run_tests(globals())
