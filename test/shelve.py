#!/usr/bin/env python3
# Runs the built daemon's `shelve` and `unshelve` on a long backlog, and on the longest reasons.
import json, subprocess
from backlogs import LONGEST_REASON, one_worker, run_beside_neighbor
from backlogs import set_aside_for_longest_reasons, submit_many
from harness import PROGRAM, in_new_folder, run, show, status_of, total, wait_for
from parsers import WORDY_PARSER


# A shelve that's cut off can be finished, and neither command holds up another source.
@in_new_folder()
def check_shelving_many(count):
    with one_worker():
        submit_many("a.example", count)
        cut_off = subprocess.Popen([PROGRAM, "shelve", "a.example"])
        wait_for(lambda: total("SHELVED") != 0, seconds=120, every=0.01)
    cut_off.wait()

    with one_worker():
        waiting, shelved = status_of("a.example", "WAITING", "SHELVED")
        print(f"the kill left {waiting} waiting")
        assert waiting + shelved == count
        assert run_beside_neighbor("shelve", "a.example") == f"{waiting} shelved\n"

    with one_worker():
        assert status_of("a.example", "WAITING", "SHELVED", "QUOTA") == [0, count, "0%"]
        printed = run_beside_neighbor("unshelve", "a.example")
        assert printed == f"{count} waiting again, 0 still shelved\n"
        ids = [json.loads(line)["id"] for line in run("waiting", "a.example").splitlines()]
        assert ids == list(range(1, count + 1))
        assert run_beside_neighbor("shelve", "a.example") == f"{count} shelved\n"


# Together, these reasons are more than the store takes in one change.
@in_new_folder()
def check_shelving_long_reasons():
    with one_worker(WORDY_PARSER):
        set_aside_for_longest_reasons("a.example", 80)
        assert run("shelve", "a.example") == "80 shelved\n"
        assert len(show(80)["reason"]) == LONGEST_REASON
        assert run("unshelve", "a.example") == "80 waiting again, 0 still shelved\n"


check_shelving_long_reasons()
check_shelving_many(50_000)
