#!/usr/bin/env python3
# Has 48M hold 300,000 complaints behind two large ones, and work them off. It takes some minutes.
# Run it in an empty folder, with the built program's whole path in PROGRAM.
import os, sys

sys.dont_write_bytecode = True
sys.path.insert(0, os.path.join(os.path.dirname(__file__), "../test"))
from recovery import HOLDING_PARSER, begin, check_any_backlog, check_backlog
from recovery import fill, padded, serving, work_off

for size in [2_000_000, 4_500_000]:
    for restarts in [False, True]:
        accepted = check_backlog(["a.example", "b.example"], [padded(size)], restarts=restarts)
        print(f"{accepted} were parsed")
        assert accepted >= 300_000

assert check_backlog(["a" * 12 + ".example", "b" * 12 + ".example"], []) >= 300_000

# It holds as many again once the store's caches have grown.
begin(HOLDING_PARSER)
with serving():
    accepted = 0
    for _ in range(2):
        count = fill(["a.example", "b.example"] * 8)
        assert count >= 300_000, count
        work_off(accepted + count, 300)
        accepted += count + 1
        os.remove("go")

for seed in range(2, 5):
    check_any_backlog(seed)
