#!/usr/bin/env python3
# Runs the built daemon with too little memory for all of its work at once, as in a small container.
import concurrent.futures, contextlib, os, socket, subprocess, sys, time

PROGRAM = os.environ["PROGRAM"]

# It holds on to its first complaint until there's a file named "go".
PARSER = f"""#!{sys.executable} -S
import os, sys, time
while line := sys.stdin.buffer.readline():
    id, size = map(int, line.split())
    while id and not os.path.exists("go"):
        time.sleep(0.1)
    print(id, "parsed", len(sys.stdin.buffer.read(size)), flush=True)
"""


def connect():
    connection = socket.socket(socket.AF_UNIX)
    connection.connect("contain.sock")
    return connection.makefile("rwb")


def call(stream, line, mail=b""):
    stream.write(f"{line}\n".encode() + mail)
    stream.flush()
    reply = stream.readline()
    return stream.read(int(reply[3:])) if reply.startswith(b"ok ") else reply


def wait_for(daemon, test):
    deadline = time.monotonic() + 180
    while True:
        assert daemon.poll() is None, f"the daemon ended with {daemon.returncode}"
        assert time.monotonic() < deadline, "gave up waiting"
        with contextlib.suppress(ConnectionError, FileNotFoundError):
            if test():
                return
        time.sleep(0.2)


def total(title):
    with connect() as stream:
        rows = [line.split() for line in call(stream, "status").decode().splitlines()]
    return sum(int(row[rows[0].index(title)]) for row in rows[1:])


@contextlib.contextmanager
def serving(data, **environment):
    options = f"--data {data} --timeout 10m --parser ./parser".split()
    daemon = subprocess.Popen([PROGRAM, "serve", *options], env={**os.environ, **environment})
    try:
        wait_for(daemon, connect)
        yield daemon
        daemon.terminate()
        assert daemon.wait(30) == 0
    finally:
        daemon.kill()


# The workers start together on a backlog that doesn't fit in memory.
def check_backlog(limit, size):
    def submit_three(source):
        with connect() as stream:
            for _ in range(3):
                assert call(stream, f"submit {source} {size}", bytes(size)).startswith(b"accepted")

    with serving(f"backlog-{limit}"), concurrent.futures.ThreadPoolExecutor(7) as threads:
        list(threads.map(submit_three, range(7)))

    with serving(f"backlog-{limit}", STET_MEMORY=limit) as daemon:
        time.sleep(2)
        work_off(daemon, 21)


# Has these sources send in turns until memory is full, and returns how many were accepted.
def fill(sources):
    def submit_until_refused(source):
        count = 0
        with connect() as stream:
            while (reply := call(stream, f"submit {source:a>255} 0")).startswith(b"accepted"):
                count += 1
        assert b"memory is full" in reply, reply
        return count

    with concurrent.futures.ThreadPoolExecutor(16) as threads:
        return sum(threads.map(submit_until_refused, sources))


# So many complaints wait that no more are accepted, and their results still have to be saved.
def check_full(limit):
    with serving(f"full-{limit}", STET_MEMORY=limit) as daemon:
        work_off(daemon, fill(range(16)))


def shelve(source):
    with connect() as stream:
        return call(stream, f"shelve {source:a>255} 1 {1 << 40} all").decode()


def check_shelving(limit):
    with serving(f"one-flood-{limit}", STET_MEMORY=limit):
        accepted = fill([0] * 16)
        assert shelve(0) == f"{accepted} shelved\n"

    # Shelving one of many floods frees too little to go on, but mustn't bring the daemon to a halt.
    with serving(f"many-floods-{limit}", STET_MEMORY=limit) as daemon:
        accepted = fill(range(16))
        for source in range(16):
            reply = shelve(source)
            assert reply.endswith((" shelved\n", "may have been saved\n", "memory is full\n")), reply
        work_off(daemon, accepted - total("SHELVED"))


# A complaint can be relabeled while a flood keeps memory full, even if a longer name takes more.
def check_relabeling(limit):
    names = ["b", "c" * 255]
    with serving(f"relabel-{limit}", STET_MEMORY=limit):
        with connect() as stream:
            for name in names:
                assert call(stream, f"submit {name} 0").startswith(b"accepted")
        for name in names * 5:
            fill([0] * 16)
            with connect() as stream:
                reply = call(stream, f"relabel 3 {name}")
            assert reply == b"relabeled\n", reply


def work_off(daemon, count):
    open("go", "w").close()
    wait_for(daemon, lambda: total("PARSED") == count)
    os.remove("go")


with open("parser", "w") as file:
    file.write(PARSER)
os.chmod("parser", 0o755)

for limit, size in [("48M", 2 << 20), ("128M", 8 << 20), ("256M", 16 << 20)]:
    check_backlog(limit, size)
check_full("48M")
check_shelving("48M")
check_relabeling("48M")
