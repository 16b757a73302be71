# Ways for a script to build up a backlog, and to put the daemon to work on it.
import concurrent.futures, time
from harness import Failed, call, connect, kill, run, serving, submit, submit_all, total
from harness import wait_despite_failures, wait_for
from parsers import BROKEN_PARSER

# This leaves room for the rest of an answer's line.
LONGEST_REASON = (1 << 20) - 30

# A complaint takes the most memory with one of these, so they fill it soonest.
LONG_NAMES = [f"{number:a>255}" for number in range(16)]


# It ends by a kill, so the next one only finds what was already on disk.
def one_worker(parser=BROKEN_PARSER):
    return serving("--workers 1 --per-source 1", parser, ends_by=kill)


def submit_many(source, count):
    with concurrent.futures.ThreadPoolExecutor(50) as threads:
        list(threads.map(submit_all, [[(source, b"mail")] * (count // 50)] * 50))


# The daemon has to be running the wordy parser.
def set_aside_for_longest_reasons(source, count):
    submit_all([(source, b"%d" % LONGEST_REASON)] * count)
    wait_for(lambda: total("ASIDE") == count, seconds=120)


# Returns what a command prints, and checks that b.example's mail is accepted meanwhile.
def run_beside_neighbor(*words):
    with concurrent.futures.ThreadPoolExecutor() as threads:
        command = threads.submit(run, *words)
        while not command.done():
            began = time.monotonic()
            submit("b.example", b"mail")
            assert time.monotonic() - began < 1, f"{words[0]} held up another source"
        return command.result()


# Sends on one connection for each of these sources until memory is full, and returns the count.
def fill_memory(sources, mail=b""):
    def submit_until_refused(source):
        count = 0
        with connect() as stream:
            try:
                while True:
                    assert call(stream, f"submit {source} {len(mail)}", mail).startswith("accepted")
                    count += 1
            except Failed as refusal:
                assert "memory is full" in str(refusal), refusal
        return count

    with concurrent.futures.ThreadPoolExecutor(len(sources)) as threads:
        return sum(threads.map(submit_until_refused, sources))


# Lets a holding or a mendable parser go, and waits until `count` complaints are parsed in all.
def work_off(daemon, count, seconds=180):
    open("go", "w").close()
    wait_despite_failures(daemon, lambda: total("PARSED") == count, seconds)
