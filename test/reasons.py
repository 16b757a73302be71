#!/usr/bin/env python3
# Runs the built daemon, with little memory, on complaints that were set aside for long reasons.
from harness import in_new_folder, run, serving, show, submit, total, wait_despite_failures
from parsers import BROKEN_PARSER, WORDY_PARSER


@in_new_folder()
def check_retry(limit, count, size):
    with serving(parser=BROKEN_PARSER, limit=limit):
        for id in range(1, count + 1):
            assert submit("a.example", b"%d" % size) == id

    with serving(parser=WORDY_PARSER, limit=limit) as daemon:
        wait_despite_failures(daemon, lambda: total("ASIDE") == count, seconds=120)

    with serving(parser=BROKEN_PARSER, limit=limit):
        assert show(1)["reason"] == "x" * size
        assert run("retry", "a.example") == f"{count} waiting again\n"
        assert (total("WAITING"), total("ASIDE")) == (count, 0)


check_retry("48M", 500, 70_000)
check_retry("256M", 300, 1_000_000)
