#!/usr/bin/env python3
# Runs the built daemon with too little memory for all of its work at once, as in a small container.
# Run it with --thorough, since a development build's larger code doesn't leave enough of 48M.
import concurrent.futures, time
from backlogs import LONG_NAMES, fill_memory, work_off
from harness import Failed, call, connect, in_new_folder, run, serving, submit, submit_all, total
from parsers import HOLDING_PARSER


def holding_daemon(limit=None):
    return serving("--timeout 10m", HOLDING_PARSER, limit)


# The workers start together on more mail than fits in memory.
@in_new_folder()
def check_large_mail(limit, size):
    with holding_daemon(), concurrent.futures.ThreadPoolExecutor(7) as threads:
        list(threads.map(submit_all, ([(source, bytes(size))] * 3 for source in range(7))))

    with holding_daemon(limit) as daemon:
        time.sleep(2)
        work_off(daemon, 21)


# So many complaints wait that no more are accepted, and their results still have to be saved.
@in_new_folder()
def check_full(limit):
    with holding_daemon(limit) as daemon:
        work_off(daemon, fill_memory(LONG_NAMES))


@in_new_folder()
def check_shelving_only_flood(limit):
    with holding_daemon(limit):
        accepted = fill_memory([LONG_NAMES[0]] * 16)
        assert run("shelve", LONG_NAMES[0]) == f"{accepted} shelved\n"


# Shelving one of many floods frees too little to go on, but mustn't bring the daemon to a halt.
@in_new_folder()
def check_shelving_many_floods(limit):
    with holding_daemon(limit) as daemon:
        accepted = fill_memory(LONG_NAMES)
        for source in LONG_NAMES:
            try:
                with connect() as stream:
                    assert call(stream, f"shelve {source} 1 {1 << 40} all").endswith(" shelved\n")
            except Failed as refusal:
                assert str(refusal).endswith(("may have been saved", "memory is full")), refusal
        work_off(daemon, accepted - total("SHELVED"))


# A complaint can be relabeled while a flood keeps memory full, even if a longer name takes more.
@in_new_folder()
def check_relabeling(limit):
    names = ["b", "c" * 255]
    with holding_daemon(limit):
        for name in names:
            submit(name, b"")
        for name in names * 5:
            fill_memory([LONG_NAMES[0]] * 16)
            with connect() as stream:
                assert call(stream, f"relabel 3 {name}") == "relabeled\n"


for limit, size in [("48M", 2 << 20), ("128M", 8 << 20), ("256M", 16 << 20)]:
    check_large_mail(limit, size)
check_full("48M")
check_shelving_only_flood("48M")
check_shelving_many_floods("48M")
check_relabeling("48M")
