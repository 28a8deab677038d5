#!/usr/bin/env python3
"""Runs the built daemon, $PROGRAM, with many viewers at once, and with the largest page."""
import asyncio
import os
import random
import resource
import socket
import subprocess
import time

PROGRAM = os.environ["PROGRAM"]
LARGEST = 256 << 20
VIEWERS, TURNS, PAGES = 200, 15, 60
LONG_QUEUE = 3000
MOST_READERS = 1000

# A page shows how many edits its chapter had had when the helper began.
HELPER = f"""#!/bin/sh
if [ "$1" = huge ]; then exec head -c $(({LARGEST} + $2 - 1)) /dev/zero; fi
if [ "$1" = stuck ]; then exec sleep 60; fi
read -r version < version
echo "$2 $version"
exec head -c 100000 /dev/zero
"""
acknowledged = 0


def write(path, text):
    with open(path + ".new", "w") as file:
        file.write(text)
    os.rename(path + ".new", path)


async def ask(link, request):
    replies, requests = link
    requests.write(request.encode() + b"\n")
    kind, rest = (await replies.readline()).split(b" ", 1)
    assert kind == b"ok", rest
    return await replies.readexactly(int(rest))


async def read_pages(name):
    link = await asyncio.open_unix_connection("sock")
    first = random.Random(name).randint(1, PAGES - TURNS)
    for number in range(first, first + TURNS):
        oldest_allowed = acknowledged
        heading, rest = (await ask(link, f"page {name} optics {number}")).split(b"\n")
        shown, version = map(int, heading.split())
        assert shown == number and version >= oldest_allowed and len(rest) == 100000


async def read_while_editing():
    global acknowledged
    link = await asyncio.open_unix_connection("sock")
    viewers = asyncio.gather(*(read_pages(f"reader-{n}") for n in range(VIEWERS)))
    while not viewers.done() and acknowledged < 20:
        await asyncio.sleep(0.05)
        write("version", f"{acknowledged + 1}\n")
        await ask(link, "edit optics 1")
        acknowledged += 1
    await viewers
    assert (await ask(link, "report")).startswith(b"pages sent: %d\n" % (VIEWERS * TURNS))


# It's as much as the daemon reads ahead, and its sender neither reads nor closes.
async def send_largest_batch(link):
    write("version", "999\n")
    with socket.socket(socket.AF_UNIX) as editor:
        editor.connect("sock")
        editor.sendall(b"edit huge 1\n" * ((256 << 10) // 12) + b"edit optics 1\n")
        assert (await ask(link, "page corrector-0 optics 1")).startswith(b"1 999\n")


# Every reader that the daemon can remember names a page and has one corrected, and then they all
# leave.
async def correct_and_leave():
    link = await asyncio.open_unix_connection("sock")

    async def guesses_started_after_edits():
        for _ in range(100):
            await ask(link, "edit optics 1")
        return (await ask(link, "report")).split(b"guesses started: ")[1].split()[0]

    for n in range(MOST_READERS):
        await ask(link, f"page corrector-{n} optics 1")
    for n in range(MOST_READERS):
        assert await ask(link, f"next corrector-{n} optics {2**63 - 1 - n}") == b""
    await guesses_started_after_edits()
    await ask(link, "page corrector-0 optics 1")
    await send_largest_batch(link)
    for n in range(MOST_READERS):
        await ask(link, f"leave corrector-{n}")
    assert (await ask(link, "report")).count(b", away\n") == MOST_READERS
    assert await guesses_started_after_edits() == await guesses_started_after_edits()


def join_queue(number):
    link = socket.socket(socket.AF_UNIX)
    link.connect("sock")
    link.sendall(f"page reader-{number} stuck {number}\n".encode())
    return link


def fetch_huge(number):
    return subprocess.run([PROGRAM, "-s", "sock", "page", "ann", "huge", number], capture_output=True)


most_files = resource.getrlimit(resource.RLIMIT_NOFILE)[1]
resource.setrlimit(resource.RLIMIT_NOFILE, (most_files, most_files))
write("helper", HELPER)
os.chmod("helper", 0o755)
write("outline", f"optics {PAGES}\nhuge 1\nstuck 1\n")
write("version", "0\n")
command = [PROGRAM, "-s", "sock", "serve", "--outline", "outline", "--helper", "./helper"]
daemon = subprocess.Popen(command, stdout=subprocess.PIPE)
try:
    assert daemon.stdout.readline() == b"listening on sock\n"
    assert subprocess.run(command, capture_output=True, timeout=30).returncode == 1, "a second daemon"

    began = time.monotonic()
    asyncio.run(asyncio.wait_for(read_while_editing(), 120))
    print(f"{VIEWERS * TURNS} pages and {acknowledged} edits: {time.monotonic() - began:.1f} s")

    began = time.monotonic()
    asyncio.run(asyncio.wait_for(correct_and_leave(), 120))
    print(f"{MOST_READERS} readers who name a page, correct and leave: {time.monotonic() - began:.1f} s")

    began = time.monotonic()
    queue = [join_queue(n) for n in range(1, min(LONG_QUEUE, most_files // 4) + 1)]
    subprocess.run([PROGRAM, "-s", "sock", "edit", "stuck", "1"], check=True, timeout=60)
    print(f"an edit behind {len(queue)} requests: {time.monotonic() - began:.1f} s")
    for link in queue:
        link.close()

    began = time.monotonic()
    assert len(fetch_huge("1").stdout) == LARGEST
    assert fetch_huge("2").stderr == b"previews: the helper printed too much\n"
    print(f"the largest page: {time.monotonic() - began:.1f} s")
finally:
    daemon.kill()
    daemon.wait()
