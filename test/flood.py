#!/usr/bin/env python3
# Runs the built daemon with real parser processes that hang, crash and run out of memory.
import os, signal, subprocess, sys, time
from harness import PROGRAM, isolated_sources, kill, run, serving, show, status, stop, submit
from harness import total, wait_for

OPTIONS = "--workers 3 --per-source 2 --timeout 2s --memory 200M"

# It fails as the mail says, and lists its processes in a file named "pids".
FRAGILE_PARSER = f"""#!{sys.executable}
import os, resource, signal, subprocess, sys
assert "DAEMON_SECRET" not in os.environ and resource.getrlimit(resource.RLIMIT_CORE) == (0, 0)
open("pids", "a").write(f"{{os.getpid()}}\\n")
while line := sys.stdin.buffer.readline():
    id, size = map(int, line.split())
    mail = sys.stdin.buffer.read(size)
    if mail == b"hang":
        child = subprocess.Popen(["sleep", "60"], start_new_session=True)
        open("pids", "a").write(f"{{child.pid}}\\n")
        child.wait()
    if mail == b"crash":
        os.kill(os.getpid(), signal.SIGSEGV)
    if mail == b"hog":
        try:
            bytearray(1 << 30)
        except MemoryError:
            os._exit(7)
    print(id, "parsed", len(mail), flush=True)
"""


def living_parsers():
    def is_alive(pid):
        try:
            return open(f"/proc/{pid}/stat").read().rsplit(")")[1].split()[0] != "Z"
        except (FileNotFoundError, ProcessLookupError):
            return False

    return [int(pid) for pid in open("pids").read().split() if is_alive(pid)]


def check_private_folder():
    assert subprocess.run([PROGRAM, "serve", "--socket", "other.sock"]).returncode != 0
    assert os.stat("data").st_mode & 0o077 == 0, "others can read the mail"


def check_crashes():
    crashed, hogged = submit("crashy", b"crash"), submit("hog", b"hog")
    wait_for(lambda: total("WAITING") == 0)
    assert show(crashed)["reason"] == "the parser was killed by signal 11"
    assert show(hogged)["reason"] == "the parser exited with code 7"


def check_idle_parsers_are_replaced():
    wait_for(lambda: len(living_parsers()) == 4)
    time.sleep(1)
    for pid in living_parsers():
        os.kill(pid, signal.SIGKILL)
    replaced = submit("twin", b"fine")
    wait_for(lambda: show(replaced)["state"] == "parsed")


def check_flood():
    for _ in range(20):
        submit("flood", b"hang")
    while "flood" not in isolated_sources():
        delayed = submit("twin", b"fine")
        wait_for(lambda: show(delayed)["state"] == "parsed")

    report = run("report")
    print(report)
    assert "twin" in report and "crashy" not in report
    assert isolated_sources() == ["flood"]


os.environ["DAEMON_SECRET"] = "not for parsers"
with serving(OPTIONS, FRAGILE_PARSER, ends_by=kill):
    check_private_folder()

    # There are only three sets, so "twin" gets the same one as the flood.
    for source in ["flood", "crashy", "hog", "twin"]:
        submit(source, b"fine")
    check_crashes()
    check_idle_parsers_are_replaced()
    check_flood()
    before = status()

# A kill loses nothing, and leaves no process behind, even one in a session of its own.
wait_for(lambda: not living_parsers())
with serving(OPTIONS, FRAGILE_PARSER, ends_by=lambda daemon: stop(daemon, seconds=10)):
    after = status()
    assert after["twin"] == before["twin"] and after["flood"]["ISOLATED"] == "yes"
    assert after["flood"]["WAITING"] + after["flood"]["ASIDE"] == 20

wait_for(lambda: not living_parsers())
