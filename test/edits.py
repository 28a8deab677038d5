#!/usr/bin/env python3
"""Sends edits to the built daemon, $PROGRAM, over real sockets that fill up, reset and close."""
import contextlib
import os
import random
import select
import signal
import socket
import time

from harness import Client, daemon, raise_file_limit, run_tests, wait_until, write, write_helper

HUGE = 5_000_000

HELPER = f"""#!/bin/sh
read -r text < text
case $1 in
  huge) exec head -c {HUGE} /dev/zero ;;
  stuck) exec sleep 60 ;;
esac
printf %s "$text"
"""


# Asks on the viewer's connection, or else on a new one.
def kept_page(viewer=None):
    with contextlib.nullcontext(viewer) if viewer else Client() as client:
        client.send(b"page bo optics 24\n")
        return client.receive()


def wait_for_new_page(viewer=None):
    wait_until(lambda: kept_page(viewer) == b"new", seconds=20)


@contextlib.contextmanager
def daemon_with_old_page(prefix=()):
    write("text", "old\n")
    with daemon("--helpers", "4", prefix=prefix) as process:
        assert kept_page() == b"old"
        write("text", "new\n")
        yield process


# Yields the silent connections that got places first, and a stack that holds all the connections.
@contextlib.contextmanager
def full_daemon(silent):
    with daemon_with_old_page(["prlimit", "--nofile=256"]), contextlib.ExitStack() as crowd:
        placed = [crowd.enter_context(Client()) for _ in range(silent)]
        reply = (b"ok", b"")
        while reply == (b"ok", b""):
            reply = crowd.enter_context(Client(b"edit stuck 1\n")).receive_reply()
        assert reply == (b"error", b"too many connections")
        yield placed, crowd


# Linux resets a connection that's closed with a reply unread.
def test_no_way_of_closing_loses_an_edit():
    for first in [b"edit stuck 1\n", b"page ann stuck 1\n", b"page ann huge 1\n"]:
        for between in [0, 9000, 16000]:  # The last is more than the daemon reads ahead.
            for pause in [0, 0.1]:
                for close in [Client.close, Client.close_sending_side]:
                    with daemon_with_old_page(), Client(first) as link:
                        time.sleep(pause)
                        link.send(b"page ann stuck 1\n" * between + b"edit optics 1\n")
                        close(link)
                        wait_for_new_page()


def test_an_edit_passes_100_of_the_longest_requests_and_an_unread_reply():
    with daemon_with_old_page(), Client((b"page ann huge 1".ljust(1024) + b"\r\n") * 100) as link:
        link.wait_for_first_byte()
        link.send(b"edit optics 1\n")
        wait_for_new_page()
        assert [len(link.receive()) for _ in range(101)] == [HUGE] * 100 + [0]


# Each edit takes longer when there are many readers.
def add_readers(count):
    with Client() as link:
        for n in range(count):
            link.ask(f"page reader-{n} c{n % 99 + 1} 1")


def test_the_last_edit_of_a_batch_counts_for_a_request_that_follows_at_once():
    with daemon_with_old_page(), Client() as bo:
        add_readers(199)
        for version in range(20):
            bo.ask("page bo c100 50")
            write("text", f"{version}\n")
            Client(b"".join(b"edit c%d 1\n" % n for n in range(1, 101))).close()
            assert bo.ask("page bo c100 50") == str(version), "bo was sent the old page"


# While it's suspended, the daemon is as far behind as a busy one can be.
@contextlib.contextmanager
def suspended(process):
    process.send_signal(signal.SIGSTOP)
    os.waitpid(process.pid, os.WUNTRACED)
    yield
    process.send_signal(signal.SIGCONT)


def test_no_page_is_older_than_an_edit_that_reached_the_daemon_before_its_request():
    draw = random.Random(0)
    with daemon_with_old_page() as process:
        add_readers(50)
        for version in range(200):
            case = size, others, place, crowd_size, is_crowd_new, is_suspended, editor_did, ending, viewer_did = (
                draw.choice([1, 2, 100, 101, 500, 5000]),
                draw.choice([0, 0, 500]),
                draw.choice([0, 0.5, 1, 1]),
                draw.choice([0, 0, min(300, most_files // 4)]),
                draw.random() < 0.5,
                draw.random() < 0.5,
                draw.choice([None, b"", b"edit c1 1\n", b"page ann stuck 1\n", b"page ann huge 1\n"]),
                draw.choice(["stays", "closes", "closes its sending side"]),
                draw.choice([None, b"", b"page "]),
            )
            batch = [b"edit c%d 1\n" % draw.randint(1, 100) for _ in range(size - 1)]
            batch += [draw.choice([b"report\n", b"page ann stuck 1\n", b"leave ann\n"])] * others
            batch.insert(int(place * len(batch)), b"edit optics 1\n")
            kept_page()
            with contextlib.ExitStack() as links:
                # With none, a connection is still new to the daemon when the time comes.
                editor, viewer = (
                    None if did is None else links.enter_context(Client())
                    for did in [editor_did, viewer_did]
                )
                with suspended(process):
                    if editor:
                        editor.send(editor_did)
                    crowd = [links.enter_context(Client()) for _ in range(0 if is_crowd_new else crowd_size)]
                time.sleep(draw.uniform(0, 0.02))
                write("text", f"{version}\n")
                with suspended(process) if is_suspended else contextlib.nullcontext():
                    viewer = viewer or links.enter_context(Client())
                    viewer.send(viewer_did or b"")
                    for link in crowd:
                        link.close() if version % 2 else link.send(b"leave cy\n")
                    for _ in range(crowd_size - len(crowd)):
                        links.enter_context(Client())
                    editor = editor or links.enter_context(Client())
                    editor.send(b"".join(batch))
                    if ending == "closes":
                        editor.close()
                    elif ending == "closes its sending side":
                        editor.close_sending_side()
                    viewer.send(b"page bo optics 24\n".removeprefix(viewer_did or b""))
                assert viewer.receive() == b"%d" % version, f"an old page for {case}"


def test_a_viewer_that_never_reads_cannot_fill_the_daemon():
    with daemon_with_old_page(), Client(b"page ann huge 1\n") as link:
        link.socket.settimeout(1)
        with contextlib.suppress(socket.timeout):
            link.send(b"report\n" * 1_000_000)
            raise AssertionError("the daemon read it all")


# It counts another viewer's replies, and not seconds, so that a slow machine doesn't fail it.
def test_an_edit_is_not_held_up_by_other_new_connections():
    with daemon_with_old_page(), Client() as viewer, contextlib.ExitStack() as crowd:
        for number in range(1, min(3000, most_files // 4) + 1):
            crowd.enter_context(Client(b"page reader-%d stuck %d\n" % (number, number)))
        editor = crowd.enter_context(Client(b"edit optics 1\n"))
        acknowledgment = select.poll()
        acknowledgment.register(editor.socket, select.POLLIN)
        overtaken = 0
        while not acknowledgment.poll(0):
            viewer.ask("edit huge 1")
            overtaken += 1
        assert overtaken < 3000, f"{overtaken} later requests overtook the edit"


def test_an_edit_takes_effect_though_the_daemon_is_full():
    for ahead in [b"", b"page ann stuck 1\n" * 3000]:
        with full_daemon(silent=0) as (_, crowd):
            Client(ahead + b"edit optics 1\n").close()
            time.sleep(1)
            crowd.close()
            time.sleep(1)
            wait_for_new_page()


def test_an_edit_takes_effect_though_a_full_daemon_is_flooded():
    with full_daemon(silent=1) as ([viewer], crowd):
        for _ in range(min(1000, most_files // 2)):
            crowd.enter_context(Client())
        Client(b"edit optics 1\n").close()
        wait_for_new_page(viewer)


def test_a_late_edit_to_a_full_daemon_takes_effect_unless_its_write_fails():
    for pause in [0.02, 0.15, 0.18, 0.4]:
        with full_daemon(silent=1) as ([viewer], _), Client() as editor:
            time.sleep(pause)
            try:
                editor.send(b"edit optics 1\n")
            except BrokenPipeError:
                continue
            wait_for_new_page(viewer)


# A listener's default is to make room by ending the connections that haven't yet sent anything.
def test_a_silent_connection_keeps_its_place_and_its_edit_when_the_daemon_fills():
    with full_daemon(silent=20) as (editors, _):
        for editor in editors:
            assert editor.ask("edit optics 1") == ""


def test_a_daemon_that_is_stopping_finishes_its_reply_but_begins_no_page():
    for stop in [signal.SIGTERM, signal.SIGINT]:
        with daemon_with_old_page() as process, Client(b"page ann huge 1\npage bo optics 24\n") as link:
            link.wait_for_first_byte()
            process.send_signal(stop)
            with contextlib.suppress(ConnectionError):
                while process.poll() is None:
                    Client().close()
                    time.sleep(0.02)
            assert len(link.receive()) == HUGE
            assert link.receive_reply() == (b"error", b"the daemon is shutting down")


most_files = raise_file_limit()
write_helper(HELPER)
write("outline", "huge 1\nstuck 1\noptics 24\n" + "".join(f"c{n} 50\n" for n in range(1, 101)))
run_tests(globals())
