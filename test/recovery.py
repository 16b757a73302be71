#!/usr/bin/env python3
# Fills the built daemon's memory, and checks that it works off the backlog with no help.
# slow/recovery.py does so with ordinary names, which takes five times as many complaints.
import concurrent.futures, contextlib, os, random, shutil, socket, subprocess, sys, time

PROGRAM = os.environ["PROGRAM"]

with open(os.path.join(os.path.dirname(__file__), "../examples/report.eml"), "rb") as example:
    REPORT = example.read()

# The built-in parser, which fails the sample until there's a file named "go".
BROKEN_PARSER = f"#!/bin/sh\n[ -e go ] && exec '{PROGRAM}' parse\n"

# This passes the sample, and holds on to a complaint until there's that file. Mail that's a number
# gets an answer of that length.
HOLDING_PARSER = f"""#!{sys.executable} -S
import os, sys, time
while line := sys.stdin.buffer.readline():
    id, size = map(int, line.split())
    while id and not os.path.exists("go"):
        time.sleep(0.1)
    mail = sys.stdin.buffer.read(size)
    text = os.urandom(int(mail) // 2 if mail.isdigit() else 0).hex()
    print(id, "parsed", '"%s"' % text, flush=True)
"""


def padded(size):
    return REPORT.replace(b"Spam\n", b"Spam\n" * ((size - len(REPORT)) // 5))


def connect():
    connection = socket.socket(socket.AF_UNIX)
    connection.connect("contain.sock")
    return connection.makefile("rwb")


def call(stream, line, mail=b""):
    stream.write(f"{line}\n".encode() + mail)
    stream.flush()
    reply = stream.readline()
    return stream.read(int(reply[3:])) if reply.startswith(b"ok ") else reply


# Returns b"" if there's no reply.
def ask(line, mail=b""):
    with contextlib.suppress(ConnectionError, FileNotFoundError), connect() as stream:
        return call(stream, line, mail)
    return b""


def submit(source, mail):
    reply = ask(f"submit {source} {len(mail)}", mail)
    assert reply.startswith(b"accepted"), reply


def status(title):
    rows = [line.split() for line in ask("status").decode().splitlines()]
    return [row[rows[0].index(title)] for row in rows[1:]]


def total(title):
    return sum(map(int, status(title)))


def wait_for(test, seconds):
    deadline = time.monotonic() + seconds
    while not test():
        assert time.monotonic() < deadline, f"gave up waiting, with {status('WAITING')} waiting"
        time.sleep(0.2)


def begin(parser):
    shutil.rmtree("data", ignore_errors=True)
    with contextlib.suppress(FileNotFoundError):
        os.remove("go")
    set_parser(parser)


def set_parser(parser):
    with open("parser", "w") as file:
        file.write(parser)
    os.chmod("parser", 0o755)


@contextlib.contextmanager
def serving(limit="48M"):
    command = [PROGRAM, "serve", "--timeout", "10m", "--parser", "./parser"]
    daemon = subprocess.Popen(command, env={**os.environ, "STET_MEMORY": limit})
    try:
        wait_for(lambda: ask("status"), 60)
        yield
        daemon.terminate()
        assert daemon.wait(30) == 0
    finally:
        daemon.kill()


# Sends on one connection for each of these sources until memory is full, and returns the count.
def fill(sources):
    def submit_until_refused(source):
        count, line = 0, f"submit {source} {len(REPORT)}"
        with connect() as stream:
            while (reply := call(stream, line, REPORT)).startswith(b"accepted"):
                count += 1
        assert b"memory is full" in reply, reply
        return count

    with concurrent.futures.ThreadPoolExecutor(len(sources)) as threads:
        return sum(threads.map(submit_until_refused, sources))


def work_off(count, seconds):
    open("go", "w").close()
    wait_for(lambda: total("PARSED") == count, seconds)
    assert set(status("WAITING")) == {"0"} and set(status("ISOLATED")) == {"no"}
    assert status("ASIDE") == status("SHELVED")
    submit("calm.example", REPORT)
    wait_for(lambda: total("PARSED") == count + 1, 60)


# Two sources send `first`, and then fill memory. Returns how many complaints were accepted.
def check_backlog(sources, first, restarts=False):
    begin(BROKEN_PARSER)
    with serving():
        for source in sources:
            for mail in first:
                submit(source, mail)
        accepted = len(sources) * len(first) + fill(sources * 8)
        if not restarts:
            work_off(accepted, 300)
    if restarts:
        with serving():
            work_off(accepted, 300)
    return accepted


def check_repeated_shelving():
    begin(HOLDING_PARSER)
    sources = [f"{number:a>255}" for number in range(16)]
    with serving():
        accepted = fill(sources)
        for source in sources * 20:
            ask(f"shelve {source} 1 {accepted} all")
        wait_for(lambda: status("SHELVED"), 10)
        work_off(accepted - total("SHELVED"), 120)


# Whatever mix of large mail and long answers is ahead, and though a daemon with more memory, or an
# older one, took in more than this one would.
def check_any_backlog(seed):
    draw = random.Random(seed)
    begin(BROKEN_PARSER)
    with serving("256M"):
        for source in LONG_NAMES:
            submit(source, bytes(draw.randrange(6 << 20, 8 << 20)))
            for _ in range(40):
                submit(source, bytes(draw.randrange(1 << draw.randrange(16, 22))))
            for _ in range(4):
                submit(source, str(draw.randrange(500_000, 1_048_000)).encode())
    with serving("52M"):
        accepted = total("WAITING") + fill(LONG_NAMES * 8)
    set_parser(HOLDING_PARSER)
    with serving():
        work_off(accepted, 300)


LONG_NAMES = ["a" * 255, "b" * 255]

if __name__ == "__main__":
    check_backlog(LONG_NAMES, [padded(4_500_000)], restarts=True)
    check_repeated_shelving()
    check_any_backlog(1)
