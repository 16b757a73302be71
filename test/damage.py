#!/usr/bin/env python3
# Runs the built daemon on a data folder in which some of the waiting mail is damaged.
import contextlib, glob, os, random, re, subprocess, sys
from harness import PROGRAM, in_new_folder, run, serving, show, submit, total, wait_for

DAMAGED = "the saved mail is damaged"

# It logs the first bytes of each mail, and doesn't start while there's a file named "held". If
# there's one named "crash", it crashes once, and is then held.
LOGGING_PARSER = f"""#!{sys.executable} -S
import os, sys
if os.path.exists("held"):
    sys.exit(1)
os.write(2, b"started\\n")
while line := sys.stdin.buffer.readline():
    id, size = map(int, line.split())
    mail = sys.stdin.buffer.read(size)
    if id and os.path.exists("crash"):
        os.rename("crash", "held")
        sys.exit(1)
    if id:
        os.write(2, b"asked %s\\n" % mail[:8].hex().encode())
    print(id, "parsed", len(mail), flush=True)
"""


# A development build follows an error's message with the calls that led to it, one on each line.
def without_trace(errors):
    return re.sub(r"(?m)(^  \S+ \(\S+:\d+\)\n)+\Z", "", errors)


# The daemon and its parsers write to a new file named "log".
@contextlib.contextmanager
def logged_daemon(workers=1):
    options = f"--workers {workers} --per-source {workers} --timeout 1m"
    with open("log", "w") as log, serving(options, LOGGING_PARSER, log=log):
        yield


# Leaves these complaints waiting, and returns their mail by id. It's random, so the store can't
# compress it.
def leave_waiting(complaints, workers=1, has_failed_try=False):
    mails = {}
    open("crash" if has_failed_try else "held", "w").close()
    with logged_daemon(workers):
        for id, (source, size) in enumerate(complaints, 1):
            mails[id] = random.Random(id).randbytes(size)
            assert submit(source, mails[id]) == id
            wait_for(lambda: os.path.exists("held"))
    os.remove("held")
    return mails


# Changes the byte that follows `mail[at - 16 : at]` in the table files, or puts it back.
def flip(mail, at):
    is_found = False
    for path in glob.glob("data/store/*.table"):
        with open(path, "r+b") as file:
            saved = file.read()
            if (found := saved.find(mail[at - 16 : at])) >= 0:
                file.seek(found + 16)
                file.write(bytes([saved[found + 16] ^ 1]))
                is_found = True
    assert is_found, "that mail isn't in a table file"


def check_worked_off(mails, damaged):
    def is_drained():
        log = open("log").read()
        assert "is paused" not in log, log[log.find("is paused") :][:100]
        return total("WAITING") == 0

    wait_for(is_drained, seconds=60)
    log = open("log").read()
    for id, mail in mails.items():
        shown = show(id)
        if id in damaged:
            assert (shown["state"], shown["reason"]) == ("set_aside", DAMAGED), shown
            line = f"complaint {id} from {shown['source']} is set aside: {DAMAGED}"
            wait_for(lambda: line in open("log").read())
            assert f"asked {mail[:8].hex()}" not in log
            result = subprocess.run([PROGRAM, "mail", str(id)], capture_output=True)
            assert (result.returncode, result.stdout) == (1, b"")
            assert without_trace(result.stderr.decode()) == f"error: {DAMAGED}\n", result.stderr
        else:
            assert (shown["state"], shown["report"]) == ("parsed", len(mail)), shown
    assert run("report") == "No source is isolated.\n"


# Damaged mail is set aside again after a retry, and is parsed once its file has been restored.
@in_new_folder()
def check_retry_and_repair(damaged):
    mails = leave_waiting([("a.example", 8 << 20)] * 14 + [("a.example", 100), ("b.example", 100)])
    for id in damaged:
        flip(mails[id], 4_200_000)

    with logged_daemon():
        check_worked_off(mails, damaged)
        assert run("retry", "a.example") == f"{len(damaged)} waiting again\n"
        check_worked_off(mails, damaged)

    for id in damaged:
        flip(mails[id], 4_200_000)

    with logged_daemon():
        run("retry", "a.example")
        check_worked_off(mails, [])


# Whichever mail is damaged, and wherever, just that is set aside, and it costs no new parser.
@in_new_folder()
def check_drawn_damage(seed):
    draw = random.Random(seed)
    workers = 1 + seed % 3

    # The store checks small rows together, so each of these mails' pieces is 4 KiB or more.
    sizes = [(draw.choice([0, 0, 1, 20]) << 16) + draw.randint(4096, 1 << 16) for _ in range(30)]
    complaints = [("z", 5000)] + [(draw.choice("abc"), size) for size in sizes]

    # The large ones push the others out of the journal. With one worker, the first has had a try.
    complaints += [("large", 8 << 20)] * 6
    mails = leave_waiting(complaints, workers, has_failed_try=workers == 1)
    damaged = [1] + draw.sample(range(2, 32), draw.choice([1, 10, 29]))
    for id in damaged:
        size = len(mails[id])
        flip(mails[id], draw.choice([16, size - 1, draw.randrange(16, size, 1024)]))

    with logged_daemon(workers):
        check_worked_off(mails, damaged)
        assert open("log").read().count("started\n") <= workers + 1


for seed in range(6):
    check_drawn_damage(seed)
check_retry_and_repair([2])
check_retry_and_repair([2, 3, 4])
