#!/usr/bin/env python3
# Runs the built daemon and its own parser on many sources, a long backlog and the largest mail.
import concurrent.futures, json, os, socket, subprocess, time

PROGRAM = os.environ["PROGRAM"]
SOURCES = int(os.environ.get("SOURCES", 600))
MAX_MAIL = 16 << 20

REPORT = b"""Content-Type: multipart/report; report-type=feedback-report; boundary=b

--b
Content-Type: message/feedback-report

Feedback-Type: abuse
Source-IP: 192.0.2.1

--b
Content-Type: text/plain

"""


def run(*words, mail=b""):
    return subprocess.run([PROGRAM, *words], input=mail, stdout=subprocess.PIPE, check=True).stdout


def connect():
    connection = socket.socket(socket.AF_UNIX)
    connection.connect("contain.sock")
    return connection.makefile("rwb")


def submit_all(complaints):
    with connect() as stream:
        for source, mail in complaints:
            stream.write(f"submit {source} {len(mail)}\n".encode() + mail)
            stream.flush()
            reply = stream.readline()
            assert reply.startswith(b"ok "), reply
            stream.read(int(reply[3:]))


def status():
    titles, *rows = (line.split() for line in run("status").decode().splitlines())
    return {row[0]: dict(zip(titles, row)) for row in rows}


def wait_for(test):
    deadline = time.monotonic() + 120
    while not test():
        assert time.monotonic() < deadline, "gave up waiting"
        time.sleep(0.2)


def is_drained():
    return all(row["WAITING"] == "0" for row in status().values())


daemon = subprocess.Popen([PROGRAM, "serve", *os.environ.get("OPTIONS", "").split()])
try:
    wait_for(lambda: os.path.exists("contain.sock"))
    began = time.monotonic()
    complaints = [(f"source-{n}", REPORT + b"spam\n" * 1000) for n in range(SOURCES)] * 5
    complaints += [("junk", b"To: abuse\n\n")] * 4000
    with concurrent.futures.ThreadPoolExecutor(16) as threads:
        list(threads.map(submit_all, (complaints[n::16] for n in range(16))))
    wait_for(is_drained)
    print(f"{len(complaints)} complaints took {time.monotonic() - began:.1f} s")

    sources = status()
    assert len({row["WORKERS"] for row in sources.values()}) == SOURCES + 1
    assert all(row["ISOLATED"] == "no" for row in sources.values())
    results = [json.loads(line) for line in run("results").splitlines()]
    assert [result["position"] for result in results] == list(range(1, 5 * SOURCES + 1))
    assert len({result["id"] for result in results}) == len(results)
    assert len(run("aside", "junk").splitlines()) == 4000
    assert run("retry", "junk") == b"4000 waiting again\n"

    # The largest mail, as a plain report and in shapes that are costly to parse.
    fields = REPORT.split(b"\n\n--b\nContent-Type: text")[0] + b"\n"
    for start, filler, state in [
        (REPORT, b"spam\n", "parsed"),
        (REPORT, b"--b\n\n", "parsed"),
        (b"", b"a:\n", "set_aside"),
        (b"", b"\xff", "set_aside"),
        (fields, b"Reported-URI: \x01\n", "set_aside"),
    ]:
        mail = (start + filler * (MAX_MAIL // len(filler) + 1))[: MAX_MAIL - 7] + b"\n--b--\n"
        id = run("submit", "junk", mail=mail).split()[1]
        wait_for(is_drained)
        shown = json.loads(run("show", id))
        assert shown["state"] == state and "the parser" not in shown.get("reason", ""), shown
        assert run("mail", id) == mail

    # After the first two, a source's largest messages are taken in at one a second.
    began = time.monotonic()
    submit_all([("large", bytes(MAX_MAIL))] * 5)
    assert time.monotonic() - began > 2.9

    with connect() as stream:
        stream.write(f"submit junk {MAX_MAIL + 1}\nstatus\n".encode())
        stream.flush()
        assert stream.read() == b"error bad request\n"

    print(*(line for line in open(f"/proc/{daemon.pid}/status") if line.startswith("VmHWM")))
    daemon.terminate()
    assert daemon.wait(30) == 0
finally:
    daemon.kill()
