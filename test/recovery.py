#!/usr/bin/env python3
# Fills the built daemon's memory, and checks that it works off the backlog with no help.
# slow/recovery.py does so with ordinary names, which takes five times as many complaints.
# Run it with --thorough, since a development build's larger code doesn't leave enough of 48M.
import contextlib, os, random
from backlogs import LONG_NAMES, fill_memory, work_off
from harness import Failed, call, connect, in_new_folder, isolated_sources, run, serving, status
from harness import submit, total, wait_despite_failures
from parsers import HOLDING_PARSER, MENDABLE_PARSER

with open(os.path.join(os.path.dirname(__file__), "../examples/report.eml"), "rb") as example:
    REPORT = example.read()


def padded(size):
    return REPORT.replace(b"Spam\n", b"Spam\n" * ((size - len(REPORT)) // 5))


# However full its folder is, it has to answer.
@contextlib.contextmanager
def small_daemon(parser, limit="48M"):
    with serving("--timeout 10m", parser, limit) as daemon:
        wait_despite_failures(daemon, lambda: run("status"), seconds=60)
        yield daemon


# All that isn't shelved is parsed, nobody is isolated, and then a new source is served.
def check_recovers(daemon, count, seconds=300):
    work_off(daemon, count, seconds)
    assert total("WAITING") == 0 and isolated_sources() == []
    assert all(row["ASIDE"] == row["SHELVED"] for row in status().values())
    submit("calm.example", REPORT)
    work_off(daemon, count + 1, seconds=60)


# Two sources send `first`, and then fill memory. Returns how many complaints were accepted.
@in_new_folder()
def check_floods_behind(first, sources, restarts=False):
    with small_daemon(MENDABLE_PARSER) as daemon:
        for source in sources:
            for mail in first:
                submit(source, mail)
        accepted = len(sources) * len(first) + fill_memory(sources * 8, REPORT)
        if not restarts:
            check_recovers(daemon, accepted)
    if restarts:
        with small_daemon(MENDABLE_PARSER) as daemon:
            check_recovers(daemon, accepted)
    return accepted


@in_new_folder()
def check_repeated_shelving():
    with small_daemon(HOLDING_PARSER) as daemon:
        accepted = fill_memory(LONG_NAMES, REPORT)
        for source in LONG_NAMES * 20:
            with contextlib.suppress(Failed, ConnectionError), connect() as stream:
                call(stream, f"shelve {source} 1 {accepted} all")
        wait_despite_failures(daemon, status, seconds=10)
        check_recovers(daemon, accepted - total("SHELVED"), seconds=120)


# Whatever mix of large mail and long answers is ahead, and though a daemon with more memory, or an
# older one, took in more than this one would.
@in_new_folder()
def check_overfull_folder(seed):
    draw, sources = random.Random(seed), LONG_NAMES[:2]
    with small_daemon(MENDABLE_PARSER, "256M"):
        for source in sources:
            submit(source, bytes(draw.randrange(6 << 20, 8 << 20)))
            for _ in range(40):
                submit(source, bytes(draw.randrange(1 << draw.randrange(16, 22))))
            for _ in range(4):
                submit(source, str(draw.randrange(500_000, 1_048_000)).encode())
    with small_daemon(MENDABLE_PARSER, "52M"):
        accepted = total("WAITING") + fill_memory(sources * 8, REPORT)
    with small_daemon(HOLDING_PARSER) as daemon:
        check_recovers(daemon, accepted)


if __name__ == "__main__":
    check_floods_behind([padded(4_500_000)], LONG_NAMES[:2], restarts=True)
    check_repeated_shelving()
    check_overfull_folder(1)
