#!/usr/bin/env python3
# Runs the built daemon's `shelve`, `unshelve` and `relabel` on a long backlog, on the longest
# reasons, and on data folders from before there were those commands.
import concurrent.futures, contextlib, json, os, shutil, socket, subprocess, sys, time

PROGRAM = os.environ["PROGRAM"]

# The last build without shelving wrote this, with a parsed, a set-aside and a waiting complaint.
OLD_DATA = os.path.join(os.path.dirname(__file__), "before_shelving.tar.gz")

# The last build without `relabel` wrote this. a.example is isolated for complaints 1 to 3. Of
# b.example's, 4 is parsed, 5 has failed twice, 6 was brought back, 7 is shelved and 8 is waiting.
UNRELABELED_DATA = os.path.join(os.path.dirname(__file__), "before_relabeling.tar.gz")

WORDY_PARSER = f"""#!{sys.executable} -S
import sys
while line := sys.stdin.buffer.readline():
    id, size = map(int, line.split())
    sys.stdin.buffer.read(size)
    print(id, "rejected", "x" * ((1 << 20) - 30), flush=True)
"""


def run(*words):
    return subprocess.run([PROGRAM, *words], stdout=subprocess.PIPE, text=True, check=True).stdout


def submit(source, count):
    with socket.socket(socket.AF_UNIX) as connection:
        connection.connect("contain.sock")
        stream = connection.makefile("rwb")
        for _ in range(count):
            stream.write(f"submit {source} 4\nmail".encode())
            stream.flush()
            reply = stream.readline()
            assert reply.startswith(b"ok "), reply
            stream.read(int(reply[3:]))


def status(*titles):
    first, *rows = (line.split() for line in run("status").splitlines())
    row = next(row for row in rows if row[0] == "a.example")
    return [int(row[first.index(title)].rstrip("%")) for title in titles]


def wait_for(test):
    deadline = time.monotonic() + 120
    while not test():
        assert time.monotonic() < deadline, "gave up waiting"
        time.sleep(0.01)


def is_listening():
    with socket.socket(socket.AF_UNIX) as probe:
        return probe.connect_ex("contain.sock") == 0


@contextlib.contextmanager
def serving(data, parser="./broken"):
    options = f"--data {data} --workers 1 --per-source 1 --parser {parser}".split()
    daemon = subprocess.Popen([PROGRAM, "serve", *options])
    try:
        wait_for(is_listening)
        yield daemon
    finally:
        daemon.kill()
        daemon.wait()


# Returns what a command prints, and checks that another source's mail is accepted meanwhile.
def run_beside_neighbor(*words):
    with concurrent.futures.ThreadPoolExecutor() as threads:
        command = threads.submit(run, *words)
        while not command.done():
            began = time.monotonic()
            submit("b.example", 1)
            assert time.monotonic() - began < 1, f"{words[0]} held up another source"
        return command.result()


def check_backlog(count):
    with serving("backlog") as daemon, concurrent.futures.ThreadPoolExecutor(50) as threads:
        list(threads.map(submit, ["a.example"] * 50, [count // 50] * 50))
        cut_off = subprocess.Popen([PROGRAM, "shelve", "a.example"])
        wait_for(lambda: status("SHELVED") != [0])
        daemon.kill()
        cut_off.wait()

    with serving("backlog"):
        waiting, shelved = status("WAITING", "SHELVED")
        print(f"the kill left {waiting} waiting")
        assert waiting + shelved == count
        assert run_beside_neighbor("shelve", "a.example") == f"{waiting} shelved\n"

    with serving("backlog"):
        assert status("WAITING", "SHELVED", "QUOTA") == [0, count, 0]
        printed = run_beside_neighbor("unshelve", "a.example")
        assert printed == f"{count} waiting again, 0 still shelved\n"
        ids = [json.loads(line)["id"] for line in run("waiting", "a.example").splitlines()]
        assert ids == list(range(1, count + 1))
        for source in ["b.example", "a.example"]:
            assert run_beside_neighbor("relabel", str(count // 2), source) == "relabeled\n"
        assert run_beside_neighbor("shelve", "a.example") == f"{count} shelved\n"


# Together, these reasons are more than the store takes in one change.
def check_long_reasons():
    with serving("reasons", "./wordy"):
        submit("a.example", 80)
        wait_for(lambda: status("ASIDE") == [80])
        assert run("shelve", "a.example") == "80 shelved\n"
        submit("b.example", 1)
        for source in ["b.example", "a.example"]:
            assert run("relabel", "80", source) == "relabeled\n"
        assert len(json.loads(run("show", "80"))["reason"]) == (1 << 20) - 30
        assert run("unshelve", "a.example") == "80 waiting again, 0 still shelved\n"


def check_old_data():
    subprocess.run(["tar", "-xzf", OLD_DATA], check=True)
    with serving("data"):
        assert status("WAITING", "PARSED", "ASIDE", "SHELVED") == [1, 1, 1, 0]
        result = run("results")
        assert json.loads(result)["report"]["feedback_type"] == "abuse"
        assert run("shelve", "a.example") == "2 shelved\n"
        assert run("results") == result and run("mail", "3") == "later\n"
    shutil.rmtree("data")


def check_unrelabeled_data():
    subprocess.run(["tar", "-xzf", UNRELABELED_DATA], check=True)
    with serving("data"):
        report, waiting = run("report"), run("waiting", "b.example")
        assert report.startswith("a.example was isolated")
        for id in "5678":
            assert run("relabel", id, "a.example") == "relabeled\n"

    with serving("data"):
        assert status("WAITING", "PARSED", "ASIDE", "SHELVED") == [2, 0, 5, 1]
        assert run("waiting", "a.example") == waiting.replace("b.example", "a.example")
        assert run("report") == report and run("mail", "7") == "mail 7"


for name, text in [("broken", "#!/bin/sh\nexit 1\n"), ("wordy", WORDY_PARSER)]:
    with open(name, "w") as file:
        file.write(text)
    os.chmod(name, 0o755)

check_old_data()
check_unrelabeled_data()
check_long_reasons()
check_backlog(50_000)
