#!/usr/bin/env python3
# Runs the built daemon and its own parser on many sources, a long backlog and the largest mail.
import concurrent.futures, json, os, time
from harness import MAX_MAIL, REPORT_FIELDS, connect, isolated_sources, largest_mail, run
from harness import run_for_bytes, serving, show, status, submit_all, total, wait_for

SOURCES = int(os.environ.get("SOURCES", 600))
REPORT = REPORT_FIELDS + b"\n--b\nContent-Type: text/plain\n\n"


def wait_until_drained():
    wait_for(lambda: total("WAITING") == 0, seconds=120)


def check_many_sources():
    began = time.monotonic()
    complaints = [(f"source-{n}", REPORT + b"spam\n" * 1000) for n in range(SOURCES)] * 5
    complaints += [("junk", b"To: abuse\n\n")] * 4000
    with concurrent.futures.ThreadPoolExecutor(16) as threads:
        list(threads.map(submit_all, (complaints[n::16] for n in range(16))))
    wait_until_drained()
    print(f"{len(complaints)} complaints took {time.monotonic() - began:.1f} s")

    assert len({row["WORKERS"] for row in status().values()}) == SOURCES + 1
    assert isolated_sources() == []
    results = [json.loads(line) for line in run("results").splitlines()]
    assert [result["position"] for result in results] == list(range(1, 5 * SOURCES + 1))
    assert len({result["id"] for result in results}) == len(results)
    assert len(run("aside", "junk").splitlines()) == 4000
    assert run("retry", "junk") == "4000 waiting again\n"


# The largest mail, as a plain report and in shapes that are costly to parse.
def check_largest_mail():
    for start, filler, state in [
        (REPORT, b"spam\n", "parsed"),
        (REPORT, b"--b\n\n", "parsed"),
        (b"", b"a:\n", "set_aside"),
        (b"", b"\xff", "set_aside"),
        (REPORT_FIELDS, b"Reported-URI: \x01\n", "set_aside"),
    ]:
        mail = largest_mail(start, filler)
        id = run("submit", "junk", mail=mail).split()[1]
        wait_until_drained()
        shown = show(id)
        assert shown["state"] == state and "the parser" not in shown.get("reason", ""), shown
        assert run_for_bytes("mail", id) == mail


# After the first two, a source's largest messages are taken in at one a second.
def check_pace():
    began = time.monotonic()
    submit_all([("large", bytes(MAX_MAIL))] * 5)
    assert time.monotonic() - began > 2.9


def check_too_large_mail():
    with connect() as stream:
        stream.write(f"submit junk {MAX_MAIL + 1}\nstatus\n".encode())
        stream.flush()
        assert stream.read() == b"error bad request\n"


with serving(os.environ.get("OPTIONS", "")) as daemon:
    check_many_sources()
    check_largest_mail()
    check_pace()
    check_too_large_mail()
    print(*(line for line in open(f"/proc/{daemon.pid}/status") if line.startswith("VmHWM")))
