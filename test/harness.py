"""What the scripts share: the built daemon, $PROGRAM, a client for it, and a loop over tests."""
import contextlib
import os
import resource
import socket
import subprocess
import sys
import time

PROGRAM = os.path.abspath(os.environ["PROGRAM"])
COMMAND = [PROGRAM, "-s", "sock"]
SERVE = [*COMMAND, "serve", "--outline", "outline", "--helper", "./helper"]


# Nobody sees the file half written.
def write(path, text):
    with open(path + ".new", "w") as file:
        file.write(text)
    os.rename(path + ".new", path)


def write_helper(script):
    write("helper", script)
    os.chmod("helper", 0o755)


# Returns how many files may now be open.
def raise_file_limit():
    most = resource.getrlimit(resource.RLIMIT_NOFILE)[1]
    resource.setrlimit(resource.RLIMIT_NOFILE, (most, most))
    return most


def wait_until(condition, seconds=30):
    deadline = time.monotonic() + seconds
    while not condition():
        assert time.monotonic() < deadline, "it never happened"
        time.sleep(0.02)


# `prefix` is a command to run it under, such as taskset, and the options are Popen's.
@contextlib.contextmanager
def daemon(*flags, prefix=(), **options):
    process = subprocess.Popen([*prefix, *SERVE, *flags], stdout=subprocess.PIPE, **options)
    try:
        assert process.stdout.readline() == b"listening on sock\n"
        yield process
    finally:
        process.kill()
        process.wait()


class Client:
    """One connection to the daemon, which begins by sending the bytes `first`."""

    def __init__(self, first=b"", timeout=30):
        self.socket = socket.socket(socket.AF_UNIX)
        self.replies = self.socket.makefile("rb")
        self.socket.connect("sock")
        self.socket.settimeout(timeout)
        self.send(first)

    def __enter__(self):
        return self

    def __exit__(self, *_):
        self.close()

    def close(self):
        self.replies.close()
        self.socket.close()

    def close_sending_side(self):
        self.socket.shutdown(socket.SHUT_WR)

    def send(self, data):
        self.socket.sendall(data)

    def wait_for_first_byte(self):
        self.socket.recv(1, socket.MSG_PEEK)

    # Returns (b"ok", BODY) or (b"error", MESSAGE).
    def receive_reply(self):
        line = self.replies.readline()
        assert line.endswith(b"\n"), f"the connection ended after {line}"
        kind, rest = line[:-1].split(b" ", 1)
        if kind != b"ok":
            return kind, rest
        body = self.replies.read(int(rest))
        assert rest == b"%d" % len(body), "the reply was cut short"
        return kind, body

    # Returns the body of the next reply, which mustn't be an error.
    def receive(self):
        kind, body = self.receive_reply()
        assert kind == b"ok", body
        return body

    # Returns the reply's body as text, without its last newline.
    def ask(self, request):
        self.send(request.encode() + b"\n")
        return self.receive().decode().removesuffix("\n")


# Runs the tests among a script's globals. A word on the command line picks those that have it.
def run_tests(names):
    for name, test in list(names.items()):
        if name.startswith("test_") and "".join(sys.argv[1:]) in name:
            began = time.monotonic()
            test()
            print(f"{name}: {time.monotonic() - began:.1f} s", flush=True)
