# What the scripts share: running the built daemon, calling it and waiting for it.
# Each script runs in a folder of its own, so all use the default socket and data folder.
import contextlib, json, os, socket, subprocess, tempfile, time

PROGRAM = os.environ["PROGRAM"]
MAX_MAIL = 16 << 20


# The daemon refused a request, or gave no reply.
class Failed(Exception):
    pass


# ## Calling the daemon


# Runs one of the program's commands, and returns what it prints.
def run(*words, mail=b""):
    return run_for_bytes(*words, mail=mail).decode()


def run_for_bytes(*words, mail=b""):
    result = subprocess.run([PROGRAM, *map(str, words)], input=mail, capture_output=True)
    if result.returncode != 0:
        raise Failed(result.stderr.decode())
    return result.stdout


def connect():
    with socket.socket(socket.AF_UNIX) as connection:
        connection.connect("contain.sock")
        return connection.makefile("rwb")


# Makes a request on an open connection, which is much quicker than `run`, and returns the reply.
def call(stream, line, mail=b""):
    stream.write(f"{line}\n".encode() + mail)
    stream.flush()
    reply = stream.readline().decode()
    if not reply.startswith("ok "):
        raise Failed(reply.removesuffix("\n") or "no reply")
    return stream.read(int(reply[3:])).decode()


# Sends each (source, mail) in turn on one connection, and returns their ids.
def submit_all(complaints):
    with connect() as stream:
        replies = [call(stream, f"submit {name} {len(mail)}", mail) for name, mail in complaints]
    assert all(reply.startswith("accepted ") for reply in replies), replies
    return [int(reply.removeprefix("accepted ")) for reply in replies]


def submit(source, mail):
    return submit_all([(source, mail)])[0]


def show(id):
    return json.loads(run("show", id))


# Returns each source's row, by the columns' titles, as in status()["a.example"]["WAITING"].
def status():
    def value(title, word):
        return int(word) if title in ["WAITING", "PARSED", "ASIDE", "SHELVED"] else word

    titles, *rows = (line.split() for line in run("status").splitlines())
    return {row[0]: dict(zip(titles, map(value, titles, row))) for row in rows}


def status_of(source, *titles):
    row = status()[source]
    return [row[title] for title in titles]


def total(title):
    return sum(row[title] for row in status().values())


def isolated_sources():
    return [name for name, row in status().items() if row["ISOLATED"] != "no"]


# ## Waiting


def wait_for(test, seconds=40, every=0.1):
    deadline = time.monotonic() + seconds
    while not test():
        assert time.monotonic() < deadline, "gave up waiting"
        time.sleep(every)


# The same, for a daemon that may not answer meanwhile, since it's short of memory.
def wait_despite_failures(daemon, test, seconds=40):
    def passes():
        assert daemon.poll() is None, f"the daemon ended with {daemon.returncode}"
        with contextlib.suppress(Failed):
            return test()

    wait_for(passes, seconds)


# ## Running the daemon


# A check that's marked with this starts with no data folder, and none of another check's files.
@contextlib.contextmanager
def in_new_folder():
    outer = os.getcwd()
    with tempfile.TemporaryDirectory(dir=outer) as folder:
        os.chdir(folder)
        try:
            yield
        finally:
            os.chdir(outer)


def is_listening():
    with socket.socket(socket.AF_UNIX) as probe:
        return probe.connect_ex("contain.sock") == 0


def stop(daemon, seconds=30):
    daemon.terminate()
    assert daemon.wait(seconds) == 0


def kill(daemon):
    daemon.kill()
    daemon.wait()


# `parser` is the text of a script to run in place of the built-in parser, `limit` is the daemon's
# own memory, and `log` is an open file.
@contextlib.contextmanager
def serving(options="", parser=None, limit=None, log=None, ends_by=stop):
    if parser:
        with open("parser", "w") as file:
            file.write(parser)
        os.chmod("parser", 0o755)
        options += " --parser ./parser"

    environment = {**os.environ, "STET_MEMORY": limit} if limit else None
    daemon = subprocess.Popen([PROGRAM, "serve", *options.split()], env=environment, stderr=log)
    try:
        wait_for(is_listening)
        yield daemon
        ends_by(daemon)
    finally:
        kill(daemon)


# ## Mail

# The start of a report, as far as its last field.
REPORT_FIELDS = b"""Content-Type: multipart/report; report-type=feedback-report; boundary=b

--b
Content-Type: message/feedback-report

Feedback-Type: abuse
Source-IP: 192.0.2.1
"""


def largest_mail(start, filler):
    end = b"\n--b--\n"
    return (start + filler * (MAX_MAIL // len(filler) + 1))[: MAX_MAIL - len(end)] + end
