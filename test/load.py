#!/usr/bin/env python3
"""Runs the built daemon, $PROGRAM, with many viewers at once, and with the largest page."""
import concurrent.futures
import contextlib
import random
import signal
import subprocess
import time

from harness import COMMAND, SERVE, Client, daemon, raise_file_limit, run_tests, write, write_helper

LARGEST = 256 << 20
VIEWERS, TURNS, PAGES = 200, 15, 60
LONG_QUEUE = 3000
MOST_READERS = 1000
PATIENCE = 120  # Seconds for each of the long tests.

# A page shows how many edits its chapter had had when the helper began.
HELPER = f"""#!/bin/sh
if [ "$1" = huge ]; then exec head -c $(({LARGEST} + $2 - 1)) /dev/zero; fi
if [ "$1" = stuck ]; then exec sleep 60; fi
read -r version < version
echo "$2 $version"
exec head -c 100000 /dev/zero
"""


@contextlib.contextmanager
def time_limit(seconds):
    def give_up(*_):
        raise AssertionError(f"it took over {seconds} s")

    signal.signal(signal.SIGALRM, give_up)
    signal.alarm(seconds)
    yield
    signal.alarm(0)


def test_a_second_daemon_cannot_take_the_socket():
    assert subprocess.run(SERVE, capture_output=True, timeout=30).returncode == 1


@time_limit(PATIENCE)
def test_many_viewers_get_no_old_page_while_edits_arrive():
    acknowledged = 0

    def read_pages(name):
        first = random.Random(name).randint(1, PAGES - TURNS)
        with Client(timeout=PATIENCE) as viewer:
            for number in range(first, first + TURNS):
                oldest_allowed = acknowledged
                heading, rest = viewer.ask(f"page {name} optics {number}").split("\n")
                shown, version = map(int, heading.split())
                assert shown == number and version >= oldest_allowed and len(rest) == 100000

    with Client() as editor, concurrent.futures.ThreadPoolExecutor(VIEWERS) as threads:
        viewers = [threads.submit(read_pages, f"reader-{n}") for n in range(VIEWERS)]
        while not all(viewer.done() for viewer in viewers) and acknowledged < 20:
            time.sleep(0.05)
            write("version", f"{acknowledged + 1}\n")
            editor.ask("edit optics 1")
            acknowledged += 1
        for viewer in viewers:
            viewer.result()
        assert editor.ask("report").startswith(f"pages sent: {VIEWERS * TURNS}\n")
    print(f"{VIEWERS * TURNS} pages and {acknowledged} edits")


# It's as much as the daemon reads ahead, and its sender neither reads nor closes.
def send_largest_batch(viewer):
    write("version", "999\n")
    with Client(b"edit huge 1\n" * ((256 << 10) // 12) + b"edit optics 1\n", timeout=PATIENCE):
        assert viewer.ask("page corrector-0 optics 1").startswith("1 999\n")


def guesses_started_after_edits(viewer):
    for _ in range(100):
        viewer.ask("edit optics 1")
    return viewer.ask("report").split("guesses started: ")[1].split()[0]


@time_limit(PATIENCE)
def test_every_reader_that_is_remembered_names_a_page_has_one_corrected_and_leaves():
    with Client(timeout=PATIENCE) as viewer:
        for n in range(MOST_READERS):
            viewer.ask(f"page corrector-{n} optics 1")
        for n in range(MOST_READERS):
            assert viewer.ask(f"next corrector-{n} optics {2**63 - 1 - n}") == ""
        guesses_started_after_edits(viewer)
        viewer.ask("page corrector-0 optics 1")
        send_largest_batch(viewer)
        for n in range(MOST_READERS):
            viewer.ask(f"leave corrector-{n}")
        assert sum(line.endswith(", away") for line in viewer.ask("report").splitlines()) == MOST_READERS
        assert guesses_started_after_edits(viewer) == guesses_started_after_edits(viewer)


def test_an_edit_is_acknowledged_behind_a_long_queue():
    with contextlib.ExitStack() as queue:
        for n in range(1, min(LONG_QUEUE, most_files // 4) + 1):
            queue.enter_context(Client(b"page reader-%d stuck %d\n" % (n, n)))
        subprocess.run([*COMMAND, "edit", "stuck", "1"], check=True, timeout=60)


def fetch_huge(number):
    return subprocess.run([*COMMAND, "page", "ann", "huge", number], capture_output=True)


def test_the_largest_page_is_sent_and_one_more_byte_is_refused():
    assert len(fetch_huge("1").stdout) == LARGEST
    assert fetch_huge("2").stderr == b"previews: the helper printed too much\n"


most_files = raise_file_limit()
write_helper(HELPER)
write("outline", f"optics {PAGES}\nhuge 1\nstuck 1\n")
write("version", "0\n")
with daemon():  # Each test meets what the earlier ones have left in it.
    run_tests(globals())
