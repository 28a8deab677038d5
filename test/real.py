#!/usr/bin/env python3
"""Tests the built daemon, $PROGRAM, with real processes, priorities and sockets."""
import contextlib
import os
import random
import select
import shlex
import socket
import subprocess
import sys
import time

from harness import COMMAND, PROGRAM, Client, daemon, run_tests, wait_until, write, write_helper

# The chapter's name says how this typesetter behaves. It notes its process id and its niceness.
HELPER = """#!/bin/sh
echo $$ > "pid-$1-$2"
case $1 in
  busy) [ "$(nice)" != 19 ] || sh -c 'while :; do :; done' ;;
  slow) sleep 1 ;;
  stuck) [ "$2" = 1 ] || { trap '' TERM; setsid sleep 60 & echo $! > pid-orphan; wait; } ;;
  leaves) (echo first half; sleep 60; echo second half) & sleep 0.2; exit 0 ;;
  crashes) echo first half; kill -KILL $$ ;;
  costly) "$PYTHON" -c 'while __import__("time").process_time() < 0.5: pass' ;;
  orphan) ( "$PYTHON" -c 'while __import__("time").process_time() < 0.5: pass' & ) | cat ;;
  drawn) [ "$(nice)" != 19 ] || sh drawn.sh ;;
  heavy) [ "$(nice)" != 19 ] || exec "$PYTHON" heavy.py ;;
  fonts) echo warning >&2; echo "$2 $FONTS"; exit 0 ;;
esac
echo "$1 $2 at $(nice)"
"""
USUAL = os.nice(0)
PIN = ("taskset", "-c", str(min(os.sched_getaffinity(0))))

# A killed process needs its processor to give back its memory, so at niceness 19 this one takes
# seconds to go if that processor is busy.
HEAVY = """import os
memory = b"x" * (200 << 20)
os.sched_setaffinity(0, [min(os.sched_getaffinity(0))])
print(os.getpid(), file=open("pid-ready", "w"), flush=True)
while True: pass
"""


def pid_in(path):
    wait_until(lambda: os.path.exists(path) and open(path).read().endswith("\n"))
    return int(open(path).read())


def is_running(pid):
    try:
        return open(f"/proc/{pid}/stat").read().rpartition(")")[2].split()[0] != "Z"
    except OSError:
        return False


# It begins with no process ids left by earlier helpers.
def fresh_daemon(*flags, **options):
    for name in os.listdir():
        if name.startswith("pid-"):
            os.remove(name)
    return daemon(*flags, **options)


@contextlib.contextmanager
def busy_processor(hogs):
    spin = [*PIN, "timeout", "120", "sh", "-c", "while :; do :; done"]
    processes = [subprocess.Popen(spin) for _ in range(hogs)]
    try:
        yield
    finally:
        for process in processes:
            process.terminate()
            process.wait()


def needs_to_starve_a_guess(test):
    def skip():
        print("skipped: at this niceness, nothing that the test starts can starve a guess")

    return skip if USUAL > 10 else test


def test_a_guess_has_low_priority_and_a_request_keeps_its_work():
    with fresh_daemon("--helpers", "1"):
        viewer = Client()
        assert viewer.ask("page ann slow 1") == f"slow 1 at {USUAL}"
        assert viewer.ask("page ann slow 2") == "slow 2 at 19"


@needs_to_starve_a_guess
def test_a_starved_guess_starts_again_at_full_priority():
    with busy_processor(hogs=1), fresh_daemon("--helpers", "1", prefix=PIN):
        viewer = Client()
        assert viewer.ask("page ann busy 1") == f"busy 1 at {USUAL}"
        assert viewer.ask("page ann busy 2") == f"busy 2 at {USUAL}"


# It takes 35 s if the guess is left to finish. A slow machine gets ten tries.
@needs_to_starve_a_guess
def test_a_starved_guess_starts_again_though_its_typesetter_has_no_parent():
    def seconds_for_second_page():
        with busy_processor(hogs=1), fresh_daemon("--helpers", "1", prefix=PIN):
            viewer = Client()
            assert viewer.ask("page ann orphan 1") == f"orphan 1 at {USUAL}"
            time.sleep(0.5)
            began = time.monotonic()
            assert viewer.ask("page ann orphan 2") == f"orphan 2 at {USUAL}"
            seconds = time.monotonic() - began
            assert viewer.ask("report").endswith("used 0 of the last 1 guesses")
            return seconds

    assert any(seconds_for_second_page() < 2 for _ in range(10))


# The ways to run a script, each of which waits for all of its output.
LAUNCHERS = [
    "sh -c {} | cat",
    "( sh -c {} & ) | cat",
    "timeout 60 sh -c {}",
    "( timeout 60 sh -c {} & ) | cat",  # It's in another process group too.
    "sh -c {} & wait",
    "\"$PYTHON\" -c 'import os, sys, threading; threading.Thread(target=os.system, args=sys.argv[1:]).start()' {}",
]

# These never finish. The last one does its work in processes that last a moment each.
TYPESETTERS = ["while :; do :; done", "yes | cat > /dev/null", "while :; do env true; done"]


@needs_to_starve_a_guess
def test_a_starved_guess_starts_again_however_its_helper_runs_the_typesetter():
    draw = random.Random(0)
    for number in range(12):
        script = "echo $$ > pid-ready; " + TYPESETTERS[number % 3]
        for launcher in draw.choices(LAUNCHERS, k=draw.randint(1, 3)):
            script = launcher.format(shlex.quote(script))
        write("drawn.sh", script)
        with fresh_daemon("--helpers", "1", prefix=PIN):
            viewer = Client()
            assert viewer.ask("page ann drawn 1") == f"drawn 1 at {USUAL}"
            pid_in("pid-ready")
            with busy_processor(hogs=1):
                viewer.send(b"page ann drawn 2\n")
                assert select.select([viewer.socket], [], [], 10)[0], f"still waiting for {script}"
                assert viewer.receive() == b"drawn 2 at %d\n" % USUAL


@needs_to_starve_a_guess
def test_guessing_stops_on_a_busy_machine_and_starts_again():
    with busy_processor(hogs=1), fresh_daemon("--helpers", "1", prefix=PIN):
        viewer = Client()

        def report_after(numbers):
            for number in numbers:
                assert viewer.ask(f"page ann costly {number}") == f"costly {number} at {USUAL}"
                time.sleep(0.5)
            return [line.strip() for line in viewer.ask("report").splitlines()]

        report = report_after(range(1, 7))
        assert "guesses started: 5" in report and "wasted: 5 (100%)" in report, report
        assert report[-1] == "reader ann: forward, used 0 of the last 5 guesses, guessing stopped"

        # None of these pages has a guess to wait for.
        assert "guesses started: 5" in report_after(range(7, 10))
        report = report_after([10])
        assert report[-1] == "reader ann: forward, used 4 of the last 8 guesses"
        assert "guesses started: 6" in report and is_running(pid_in("pid-costly-11")), report


# How long it takes to answer the requests, of which the first makes the daemon kill a heavy guess.
def seconds_past_heavy_guess(requests):
    with fresh_daemon("--helpers", "1"):
        viewer = Client()
        assert viewer.ask("page ann heavy 1") == f"heavy 1 at {USUAL}"
        pid = pid_in("pid-ready")
        with busy_processor(hogs=4):
            time.sleep(0.1)
            began = time.monotonic()
            for request in requests:
                viewer.ask(request)
            seconds = time.monotonic() - began
        wait_until(lambda: not is_running(pid))
        return seconds


# A daemon that waits for the guess takes a second or more every time. A slow machine gets ten tries.
@needs_to_starve_a_guess
def test_nobody_waits_for_a_killed_guess_to_be_gone():
    for requests in [
        ["page bo plain 9"],  # It gives way.
        ["page ann plain 9"],  # It's no longer likely.
        ["edit heavy 2", "page bo plain 9"],
        ["page ann heavy 2"],  # It's taken over, and is starved.
    ]:
        assert any(seconds_past_heavy_guess(requests) < 0.9 for _ in range(10)), requests


def test_a_guess_is_killed_with_all_that_it_started():
    for event in ["page bo plain 9", "edit stuck 2", "leave ann", "SIGTERM", "SIGKILL"]:
        with fresh_daemon("--helpers", "1") as process:
            assert Client().ask("page ann stuck 1") == f"stuck 1 at {USUAL}"
            pids = [pid_in("pid-stuck-2"), pid_in("pid-orphan")]
            assert all(map(is_running, pids))
            if event == "SIGTERM":
                process.terminate()
                assert process.wait(30) == 0
            elif event == "SIGKILL":
                process.kill()
            else:
                Client().ask(event)
            wait_until(lambda: not any(map(is_running, pids)))


def test_a_spoiled_guess_begins_again_until_its_reader_is_away():
    with fresh_daemon("--away-after", "3s"):
        viewer = Client()
        asked_at = time.monotonic()
        assert viewer.ask("page ann stuck 1") == f"stuck 1 at {USUAL}"
        first = pid_in("pid-stuck-2")
        os.remove("pid-stuck-2")
        assert viewer.ask("edit stuck 2") == ""
        second = pid_in("pid-stuck-2")
        assert os.getpriority(os.PRIO_PROCESS, second) == 19
        wait_until(lambda: not is_running(first) and not is_running(second))
        assert time.monotonic() - asked_at >= 3

        assert viewer.ask("edit stuck 1") == ""
        report = viewer.ask("report")
        assert "guesses started: 2\n" in report and "spoiled by edits: 1 (50%)" in report, report
        assert report.endswith("reader ann: forward, used 0 of the last 0 guesses, away"), report


def test_a_named_page_is_guessed_at_low_priority_until_another_is_named():
    with fresh_daemon("--helpers", "2"):
        viewer = Client()
        assert viewer.ask("page ann plain 1") == f"plain 1 at {USUAL}"
        done = subprocess.run([*COMMAND, "next", "ann", "stuck", "31"], capture_output=True)
        assert (done.returncode, done.stdout, done.stderr) == (0, b"", b"")
        replaced = pid_in("pid-stuck-31")
        assert viewer.ask("next ann slow 50") == ""
        pid_in("pid-slow-50")
        wait_until(lambda: not is_running(replaced))
        wait_until(lambda: not is_running(pid_in("pid-slow-50")))
        assert viewer.ask("page ann slow 50") == "slow 50 at 19"
        assert viewer.ask("report").endswith("reader ann: forward, used 1 of the last 2 guesses")


def test_work_for_a_request_is_killed_by_an_edit_or_when_its_viewer_leaves():
    for is_edit in [True, False]:
        with fresh_daemon("--helpers", "1"):
            viewer = Client()
            viewer.send(b"page ann stuck 2\n")
            pids = [pid_in("pid-stuck-2"), pid_in("pid-orphan")]
            assert all(map(is_running, pids))
            if is_edit:
                assert Client().ask("edit stuck 1") == ""
            else:
                viewer.close()
            wait_until(lambda: not any(map(is_running, pids)))


def test_a_helper_gets_a_plain_page_number_and_the_daemons_environment_and_standard_error():
    with open("log", "w") as log, fresh_daemon(env={**os.environ, "FONTS": "serif"}, stderr=log):
        assert Client().ask("page ann fonts 0200") == "200 serif"
    assert "warning\n" in open("log").readlines()


def test_a_helper_that_is_killed_partway_gives_no_page():
    with fresh_daemon():
        assert Client(b"page ann crashes 1\n").receive_reply() == (b"error", b"the helper was killed by signal 9")


def test_the_command_prints_nothing_of_a_reply_that_is_cut_short_or_malformed():
    for reply, problem in [
        (b"ok 10\nhalf", b"the connection ended before the reply did"),
        (b"", b"the connection ended before the reply did"),
        (b"ok -1\n", b"that socket isn't the daemon's"),
    ]:
        with socket.socket(socket.AF_UNIX) as server:
            server.bind("other")
            server.listen()
            server.settimeout(30)
            command = [PROGRAM, "-s", "other", "page", "ann", "plain", "1"]
            client = subprocess.Popen(command, stdout=subprocess.PIPE, stderr=subprocess.PIPE)
            with server.accept()[0] as link:
                assert link.recv(99) == b"page ann plain 1\n"
                link.sendall(reply)
            assert client.communicate(timeout=30) == (b"", b"previews: " + problem + b"\n")
            assert client.returncode == 1
        os.remove("other")


def test_a_helper_that_exits_before_its_typesetter_gives_no_page():
    with fresh_daemon():
        assert Client(b"page ann leaves 1\n").receive_reply() == (b"error", b"the helper's output was cut off")


write_helper(HELPER)
write("heavy.py", HEAVY)
os.environ["PYTHON"] = sys.executable
chapters = "busy slow stuck leaves crashes costly orphan drawn heavy fonts plain".split()
write("outline", "".join(f"{name} 200\n" for name in chapters))
run_tests(globals())
