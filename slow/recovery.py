#!/usr/bin/env python3
# Has 48M hold 300,000 complaints behind two large ones, and work them off. It takes some minutes.
# Run it in an empty folder, with the built program's whole path in PROGRAM.
import os, sys

sys.dont_write_bytecode = True
sys.path.insert(0, os.path.join(os.path.dirname(__file__), "../test"))
from backlogs import fill_memory
from harness import in_new_folder
from parsers import HOLDING_PARSER
from recovery import REPORT, check_floods_behind, check_overfull_folder, check_recovers, padded
from recovery import small_daemon

SOURCES = ["a.example", "b.example"]


# It holds as many again once the store's caches have grown.
@in_new_folder()
def check_second_flood():
    with small_daemon(HOLDING_PARSER) as daemon:
        accepted = 0
        for _ in range(2):
            count = fill_memory(SOURCES * 8, REPORT)
            assert count >= 300_000, count
            check_recovers(daemon, accepted + count)
            accepted += count + 1
            os.remove("go")


for size in [2_000_000, 4_500_000]:
    for restarts in [False, True]:
        accepted = check_floods_behind([padded(size)], SOURCES, restarts=restarts)
        print(f"{accepted} were parsed")
        assert accepted >= 300_000

assert check_floods_behind([], ["a" * 12 + ".example", "b" * 12 + ".example"]) >= 300_000
check_second_flood()
for seed in range(2, 5):
    check_overfull_folder(seed)
