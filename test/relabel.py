#!/usr/bin/env python3
# Runs the built daemon's `relabel` within a long backlog, and on the longest reason. Each complaint
# goes to another source and back, and must then be its own source's again.
from backlogs import LONGEST_REASON, one_worker, run_beside_neighbor
from backlogs import set_aside_for_longest_reasons, submit_many
from harness import in_new_folder, run, show, submit
from parsers import WORDY_PARSER


@in_new_folder()
def check_relabeling_among_brought_back(count):
    with one_worker():
        submit_many("a.example", count)
        submit("b.example", b"mail")
        for command in ["shelve", "unshelve"]:
            run(command, "a.example")

        for source in ["b.example", "a.example"]:
            assert run_beside_neighbor("relabel", count // 2, source) == "relabeled\n"
        assert run("shelve", "a.example") == f"{count} shelved\n"


@in_new_folder()
def check_relabeling_long_reason():
    with one_worker(WORDY_PARSER):
        set_aside_for_longest_reasons("a.example", 80)
        run("shelve", "a.example")
        submit("b.example", b"mail")

        for source in ["b.example", "a.example"]:
            assert run("relabel", 80, source) == "relabeled\n"
        assert len(show(80)["reason"]) == LONGEST_REASON
        assert run("unshelve", "a.example") == "80 waiting again, 0 still shelved\n"


check_relabeling_long_reason()
check_relabeling_among_brought_back(50_000)
