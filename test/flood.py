#!/usr/bin/env python3
# Runs the built daemon with real parser processes that hang, crash and run out of memory.
import json, os, signal, socket, subprocess, sys, time

PROGRAM = os.environ["PROGRAM"]

PARSER = f"""#!{sys.executable}
import os, resource, signal, subprocess, sys
assert "DAEMON_SECRET" not in os.environ and resource.getrlimit(resource.RLIMIT_CORE) == (0, 0)
open("pids", "a").write(f"{{os.getpid()}}\\n")
while line := sys.stdin.buffer.readline():
    id, size = map(int, line.split())
    mail = sys.stdin.buffer.read(size)
    if mail == b"hang":
        child = subprocess.Popen(["sleep", "60"], start_new_session=True)
        open("pids", "a").write(f"{{child.pid}}\\n")
        child.wait()
    if mail == b"crash":
        os.kill(os.getpid(), signal.SIGSEGV)
    if mail == b"hog":
        try:
            bytearray(1 << 30)
        except MemoryError:
            os._exit(7)
    print(id, "parsed", len(mail), flush=True)
"""


def run(*words, mail=b""):
    return subprocess.run([PROGRAM, *words], input=mail, stdout=subprocess.PIPE, check=True).stdout


def submit(source, mail):
    return run("submit", source, mail=mail).split()[1].decode()


def show(id):
    return json.loads(run("show", id))


def status():
    titles, *rows = (line.split() for line in run("status").decode().splitlines())
    return {row[0]: dict(zip(titles, row)) for row in rows}


def wait_for(test):
    deadline = time.monotonic() + 40
    while not test():
        assert time.monotonic() < deadline, "gave up waiting"
        time.sleep(0.05)


def is_listening():
    with socket.socket(socket.AF_UNIX) as probe:
        return probe.connect_ex("contain.sock") == 0


def living_parsers():
    def is_alive(pid):
        try:
            return open(f"/proc/{pid}/stat").read().rsplit(")")[1].split()[0] != "Z"
        except (FileNotFoundError, ProcessLookupError):
            return False

    return [int(pid) for pid in open("pids").read().split() if is_alive(pid)]


def start():
    options = "--workers 3 --per-source 2 --timeout 2s --memory 200M --parser ./parser"
    environment = {**os.environ, "DAEMON_SECRET": "not for parsers"}
    return subprocess.Popen([PROGRAM, "serve", *options.split()], env=environment)


with open("parser", "w") as file:
    file.write(PARSER)
os.chmod("parser", 0o755)

daemon = start()
try:
    wait_for(is_listening)
    assert subprocess.run([PROGRAM, "serve", "--socket", "other.sock"]).returncode != 0
    assert os.stat("data").st_mode & 0o077 == 0, "others can read the mail"

    # There are only three sets, so "twin" gets the same one as the flood.
    for source in ["flood", "crashy", "hog", "twin"]:
        submit(source, b"fine")
    crashed, hogged = submit("crashy", b"crash"), submit("hog", b"hog")
    wait_for(lambda: all(row["WAITING"] == "0" for row in status().values()))
    assert show(crashed)["reason"] == "the parser was killed by signal 11"
    assert show(hogged)["reason"] == "the parser exited with code 7"

    # Parsers that are killed while they're idle are replaced.
    wait_for(lambda: len(living_parsers()) == 4)
    time.sleep(1)
    for pid in living_parsers():
        os.kill(pid, signal.SIGKILL)
    replaced = submit("twin", b"fine")
    wait_for(lambda: show(replaced)["state"] == "parsed")

    for _ in range(20):
        submit("flood", b"hang")
    while status()["flood"]["ISOLATED"] == "no":
        delayed = submit("twin", b"fine")
        wait_for(lambda: show(delayed)["state"] == "parsed")

    report = run("report").decode()
    print(report)
    assert "twin" in report and "crashy" not in report

    # A kill loses nothing, and leaves no process behind, even one in a session of its own.
    before = status()
    assert [name for name, row in before.items() if row["ISOLATED"] == "yes"] == ["flood"]
    daemon.kill()
    daemon.wait()
    wait_for(lambda: not living_parsers())

    daemon = start()
    wait_for(is_listening)
    after = status()
    assert after["twin"] == before["twin"] and after["flood"]["ISOLATED"] == "yes"
    assert int(after["flood"]["WAITING"]) + int(after["flood"]["ASIDE"]) == 20

    daemon.terminate()
    assert daemon.wait(10) == 0
    wait_for(lambda: not living_parsers())
finally:
    daemon.kill()
