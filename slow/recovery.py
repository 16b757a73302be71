#!/usr/bin/env python3
# Has 48M hold 300,000 complaints behind two large ones, and work them off. It takes some minutes.
# Run it in an empty folder, with the built program's whole path in PROGRAM.
import os, runpy

script = runpy.run_path(os.path.join(os.path.dirname(__file__), "../test/recovery.py"))
check_backlog, padded = script["check_backlog"], script["padded"]

for size in [2_000_000, 4_500_000]:
    for restarts in [False, True]:
        accepted = check_backlog(["a.example", "b.example"], [padded(size)], restarts=restarts)
        print(f"{accepted} were parsed")
        assert accepted >= 300_000

assert check_backlog(["a" * 12 + ".example", "b" * 12 + ".example"], []) >= 300_000

for seed in range(2, 5):
    script["check_any_backlog"](seed)
