#!/usr/bin/env python3
# Runs the built daemon, with little memory, on complaints that were set aside for long reasons.
import contextlib, json, os, socket, subprocess, sys, time

PROGRAM = os.environ["PROGRAM"]

# The mail says how long its reason is.
WORDY_PARSER = f"""#!{sys.executable} -S
import sys
while line := sys.stdin.buffer.readline():
    id, size = map(int, line.split())
    mail = sys.stdin.buffer.read(size)
    print(id, "rejected", "x" * (int(mail) if id else 1), flush=True)
"""


def run(*words, mail=""):
    return subprocess.run([PROGRAM, *words], input=mail, stdout=subprocess.PIPE, text=True).stdout


def status(*titles):
    rows = [line.split() for line in run("status").splitlines()]
    return [int(rows[1][rows[0].index(title)]) for title in titles] if rows else None


def wait_for(test):
    deadline = time.monotonic() + 120
    while not test():
        assert time.monotonic() < deadline, "gave up waiting"
        time.sleep(0.1)


def is_listening():
    with socket.socket(socket.AF_UNIX) as probe:
        return probe.connect_ex("contain.sock") == 0


@contextlib.contextmanager
def serving(data, parser, limit):
    command = [PROGRAM, "serve", "--data", data, "--parser", parser]
    daemon = subprocess.Popen(command, env={**os.environ, "STET_MEMORY": limit})
    try:
        wait_for(is_listening)
        yield
        daemon.terminate()
        assert daemon.wait(30) == 0
    finally:
        daemon.kill()


def check_retry(limit, count, size):
    data = f"data-{limit}-{size}"
    with serving(data, "./broken", limit):
        for id in range(1, count + 1):
            assert run("submit", "a.example", mail=str(size)) == f"accepted {id}\n"

    with serving(data, "./wordy", limit):
        wait_for(lambda: status("ASIDE") == [count])

    with serving(data, "./broken", limit):
        assert json.loads(run("show", "1"))["reason"] == "x" * size
        assert run("retry", "a.example") == f"{count} waiting again\n"
        assert status("WAITING", "ASIDE") == [count, 0]


for name, text in [("broken", "#!/bin/sh\nexit 1\n"), ("wordy", WORDY_PARSER)]:
    with open(name, "w") as file:
        file.write(text)
    os.chmod(name, 0o755)

check_retry("48M", 500, 70_000)
check_retry("256M", 300, 1_000_000)
