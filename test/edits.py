#!/usr/bin/env python3
"""Sends edits to the built daemon, $PROGRAM, over real sockets that fill up, reset and close."""
import contextlib
import os
import random
import resource
import select
import signal
import socket
import subprocess
import time

PROGRAM = os.environ["PROGRAM"]
HUGE = 5_000_000

HELPER = f"""#!/bin/sh
read -r text < text
case $1 in
  huge) exec head -c {HUGE} /dev/zero ;;
  stuck) exec sleep 60 ;;
esac
printf %s "$text"
"""


def write(path, text):
    with open(path + ".new", "w") as file:
        file.write(text)
    os.rename(path + ".new", path)


def connect(lines):
    link = socket.socket(socket.AF_UNIX)
    link.connect("sock")
    link.settimeout(30)
    link.sendall(lines)
    return link


def receive(replies):
    kind, rest = replies.readline().split(b" ", 1)
    assert kind == b"ok", rest
    return replies.read(int(rest))


def kept_page():
    with connect(b"page bo optics 24\n") as link, link.makefile("rb") as replies:
        return receive(replies)


def wait_for_new_page():
    deadline = time.monotonic() + 20
    while kept_page() != b"new":
        assert time.monotonic() < deadline, "the edit never took effect"
        time.sleep(0.02)


@contextlib.contextmanager
def daemon_with_old_page(prefix=()):
    write("text", "old\n")
    command = [PROGRAM, "-s", "sock", "serve", "--outline", "outline", "--helper", "./helper"]
    process = subprocess.Popen([*prefix, *command, "--helpers", "4"], stdout=subprocess.PIPE)
    try:
        assert process.stdout.readline() == b"listening on sock\n"
        assert kept_page() == b"old"
        write("text", "new\n")
        yield process
    finally:
        process.kill()
        process.wait()


# Linux resets a connection that's closed with a reply unread.
def test_no_way_of_closing_loses_an_edit():
    for first in [b"edit stuck 1\n", b"page ann stuck 1\n", b"page ann huge 1\n"]:
        for between in [0, 9000, 16000]:  # The last is more than the daemon reads ahead.
            for pause in [0, 0.1]:
                for close in [socket.socket.close, lambda link: link.shutdown(socket.SHUT_WR)]:
                    with daemon_with_old_page(), connect(first) as link:
                        time.sleep(pause)
                        link.sendall(b"page ann stuck 1\n" * between + b"edit optics 1\n")
                        close(link)
                        wait_for_new_page()


def test_an_edit_passes_100_of_the_longest_requests_and_an_unread_reply():
    with daemon_with_old_page(), connect((b"page ann huge 1".ljust(1024) + b"\r\n") * 100) as link:
        link.recv(1, socket.MSG_PEEK)
        link.sendall(b"edit optics 1\n")
        wait_for_new_page()
        replies = link.makefile("rb")
        assert [len(receive(replies)) for _ in range(101)] == [HUGE] * 100 + [0]


# Each edit takes longer when there are many readers.
def add_readers(count):
    with connect(b"") as link, link.makefile("rb") as replies:
        for n in range(count):
            link.sendall(b"page reader-%d c%d 1\n" % (n, n % 99 + 1))
            receive(replies)


def test_the_last_edit_of_a_batch_counts_for_a_request_that_follows_at_once():
    with daemon_with_old_page(), connect(b"") as bo, bo.makefile("rb") as replies:
        add_readers(199)
        for version in range(20):
            bo.sendall(b"page bo c100 50\n")
            receive(replies)
            write("text", f"{version}\n")
            connect(b"".join(b"edit c%d 1\n" % n for n in range(1, 101))).close()
            bo.sendall(b"page bo c100 50\n")
            assert receive(replies) == b"%d" % version, "bo was sent the old page"


# While it's suspended, the daemon is as far behind as a busy one can be.
@contextlib.contextmanager
def suspended(process):
    process.send_signal(signal.SIGSTOP)
    os.waitpid(process.pid, os.WUNTRACED)
    yield
    process.send_signal(signal.SIGCONT)


def test_no_page_is_older_than_an_edit_that_reached_the_daemon_before_its_request():
    draw = random.Random(0)
    with daemon_with_old_page() as process:
        add_readers(50)
        for version in range(200):
            case = size, others, place, crowd_size, is_crowd_new, is_suspended, editor_did, ending, viewer_did = (
                draw.choice([1, 2, 100, 101, 500, 5000]),
                draw.choice([0, 0, 500]),
                draw.choice([0, 0.5, 1, 1]),
                draw.choice([0, 0, min(300, most_files // 4)]),
                draw.random() < 0.5,
                draw.random() < 0.5,
                draw.choice([None, b"", b"edit c1 1\n", b"page ann stuck 1\n", b"page ann huge 1\n"]),
                draw.choice(["stays", "closes", "closes its sending side"]),
                draw.choice([None, b"", b"page "]),
            )
            batch = [b"edit c%d 1\n" % draw.randint(1, 100) for _ in range(size - 1)]
            batch += [draw.choice([b"report\n", b"page ann stuck 1\n", b"leave ann\n"])] * others
            batch.insert(int(place * len(batch)), b"edit optics 1\n")
            kept_page()
            with contextlib.ExitStack() as links:
                # With none, a connection is still new to the daemon when the time comes.
                editor, viewer = (
                    None if did is None else links.enter_context(connect(b""))
                    for did in [editor_did, viewer_did]
                )
                with suspended(process):
                    if editor:
                        editor.sendall(editor_did)
                    crowd = [links.enter_context(connect(b"")) for _ in range(0 if is_crowd_new else crowd_size)]
                time.sleep(draw.uniform(0, 0.02))
                write("text", f"{version}\n")
                with suspended(process) if is_suspended else contextlib.nullcontext():
                    viewer = viewer or links.enter_context(connect(b""))
                    viewer.sendall(viewer_did or b"")
                    for link in crowd:
                        link.close() if version % 2 else link.sendall(b"leave cy\n")
                    for _ in range(crowd_size - len(crowd)):
                        links.enter_context(connect(b""))
                    editor = editor or links.enter_context(connect(b""))
                    editor.sendall(b"".join(batch))
                    if ending == "closes":
                        editor.close()
                    elif ending == "closes its sending side":
                        editor.shutdown(socket.SHUT_WR)
                    viewer.sendall(b"page bo optics 24\n".removeprefix(viewer_did or b""))
                with viewer.makefile("rb") as replies:
                    assert receive(replies) == b"%d" % version, f"an old page for {case}"


def test_a_viewer_that_never_reads_cannot_fill_the_daemon():
    with daemon_with_old_page(), connect(b"page ann huge 1\n") as link:
        link.settimeout(1)
        with contextlib.suppress(socket.timeout):
            link.sendall(b"report\n" * 1_000_000)
            raise AssertionError("the daemon read it all")


# It counts another viewer's replies, and not seconds, so that a slow machine doesn't fail it.
def test_an_edit_is_not_held_up_by_other_new_connections():
    with daemon_with_old_page(), connect(b"") as viewer, contextlib.ExitStack() as crowd:
        replies = viewer.makefile("rb")
        for number in range(1, min(3000, most_files // 4) + 1):
            crowd.enter_context(connect(b"page reader-%d stuck %d\n" % (number, number)))
        acknowledgment = select.poll()
        acknowledgment.register(crowd.enter_context(connect(b"edit optics 1\n")), select.POLLIN)
        overtaken = 0
        while not acknowledgment.poll(0):
            viewer.sendall(b"edit huge 1\n")
            receive(replies)
            overtaken += 1
        assert overtaken < 3000, f"{overtaken} later requests overtook the edit"


def test_an_edit_takes_effect_though_the_daemon_is_full():
    for ahead in [b"", b"page ann stuck 1\n" * 3000]:
        with daemon_with_old_page(["prlimit", "--nofile=256"]), contextlib.ExitStack() as crowd:
            while (reply := crowd.enter_context(connect(b"edit stuck 1\n")).recv(99)) == b"ok 0\n":
                pass
            assert reply == b"error too many connections\n"
            connect(ahead + b"edit optics 1\n").close()
            time.sleep(1)
            crowd.close()
            time.sleep(1)
            wait_for_new_page()


# Yields a viewer that has a place, and a stack for more connections.
@contextlib.contextmanager
def full_daemon():
    with daemon_with_old_page(["prlimit", "--nofile=256"]), contextlib.ExitStack() as crowd:
        viewer = crowd.enter_context(connect(b""))
        while crowd.enter_context(connect(b"edit stuck 1\n")).recv(99) == b"ok 0\n":
            pass
        yield viewer, crowd


def wait_for_new_page_on(viewer):
    deadline = time.monotonic() + 20
    with viewer.makefile("rb") as replies:
        while viewer.sendall(b"page bo optics 24\n") or receive(replies) != b"new":
            assert time.monotonic() < deadline, "the edit never took effect"
            time.sleep(0.02)


def test_an_edit_takes_effect_though_a_full_daemon_is_flooded():
    with full_daemon() as (viewer, crowd):
        for _ in range(min(1000, most_files // 2)):
            crowd.enter_context(connect(b""))
        connect(b"edit optics 1\n").close()
        wait_for_new_page_on(viewer)


def test_a_late_edit_to_a_full_daemon_takes_effect_unless_its_write_fails():
    for pause in [0.02, 0.15, 0.18, 0.4]:
        with full_daemon() as (viewer, _), connect(b"") as editor:
            time.sleep(pause)
            try:
                editor.sendall(b"edit optics 1\n")
            except BrokenPipeError:
                continue
            wait_for_new_page_on(viewer)


# A listener's default is to make room by ending the connections that haven't yet sent anything.
def test_a_silent_connection_keeps_its_place_and_its_edit_when_the_daemon_fills():
    with daemon_with_old_page(["prlimit", "--nofile=256"]), contextlib.ExitStack() as crowd:
        editors = [crowd.enter_context(connect(b"")) for _ in range(20)]
        while crowd.enter_context(connect(b"edit stuck 1\n")).recv(99) == b"ok 0\n":
            pass
        for editor in editors:
            editor.sendall(b"edit optics 1\n")
            assert editor.recv(99) == b"ok 0\n"


def test_a_daemon_that_is_stopping_finishes_its_reply_but_begins_no_page():
    for stop in [signal.SIGTERM, signal.SIGINT]:
        with daemon_with_old_page() as process, connect(b"page ann huge 1\npage bo optics 24\n") as link:
            link.recv(1, socket.MSG_PEEK)
            process.send_signal(stop)
            with contextlib.suppress(ConnectionError):
                while process.poll() is None:
                    connect(b"").close()
                    time.sleep(0.02)
            replies = link.makefile("rb")
            assert len(receive(replies)) == HUGE
            assert replies.readline() == b"error the daemon is shutting down\n"


most_files = resource.getrlimit(resource.RLIMIT_NOFILE)[1]
resource.setrlimit(resource.RLIMIT_NOFILE, (most_files, most_files))
write("helper", HELPER)
os.chmod("helper", 0o755)
write("outline", "huge 1\nstuck 1\noptics 24\n" + "".join(f"c{n} 50\n" for n in range(1, 101)))
for name, test in list(globals().items()):
    if name.startswith("test_"):
        began = time.monotonic()
        test()
        print(f"{name}: {time.monotonic() - began:.1f} s", flush=True)
