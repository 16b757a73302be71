#!/usr/bin/env python3
# Runs the built daemon on data folders that older builds wrote.
import json, os, subprocess
from backlogs import one_worker
from harness import in_new_folder, run, status_of

COUNTS = ["WAITING", "PARSED", "ASIDE", "SHELVED"]


def unpack(archive):
    subprocess.run(["tar", "-xzf", os.path.join(os.path.dirname(__file__), archive)], check=True)


# The last build without shelving wrote this, with a parsed, a set-aside and a waiting complaint.
@in_new_folder()
def check_before_shelving():
    unpack("before_shelving.tar.gz")
    with one_worker():
        assert status_of("a.example", *COUNTS) == [1, 1, 1, 0]
        result = run("results")
        assert json.loads(result)["report"]["feedback_type"] == "abuse"
        assert run("shelve", "a.example") == "2 shelved\n"
        assert run("results") == result and run("mail", 3) == "later\n"


# The last build without `relabel` wrote this. a.example is isolated for complaints 1 to 3. Of
# b.example's, 4 is parsed, 5 has failed twice, 6 was brought back, 7 is shelved and 8 is waiting.
@in_new_folder()
def check_before_relabeling():
    unpack("before_relabeling.tar.gz")
    with one_worker():
        report, waiting = run("report"), run("waiting", "b.example")
        assert report.startswith("a.example was isolated")
        for id in [5, 6, 7, 8]:
            assert run("relabel", id, "a.example") == "relabeled\n"

    with one_worker():
        assert status_of("a.example", *COUNTS) == [2, 0, 5, 1]
        assert run("waiting", "a.example") == waiting.replace("b.example", "a.example")
        assert run("report") == report and run("mail", 7) == "mail 7"


check_before_shelving()
check_before_relabeling()
