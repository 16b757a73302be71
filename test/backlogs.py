# Ways for a script to build up a backlog, and to have it worked off.
import concurrent.futures
from harness import Failed, call, connect, total, wait_despite_failures

# A complaint takes the most memory with one of these, so they fill it soonest.
LONG_NAMES = [f"{number:a>255}" for number in range(16)]


# Sends on one connection for each of these sources until memory is full, and returns the count.
def fill_memory(sources, mail=b""):
    def submit_until_refused(source):
        count = 0
        with connect() as stream:
            try:
                while True:
                    assert call(stream, f"submit {source} {len(mail)}", mail).startswith("accepted")
                    count += 1
            except Failed as refusal:
                assert "memory is full" in str(refusal), refusal
        return count

    with concurrent.futures.ThreadPoolExecutor(len(sources)) as threads:
        return sum(threads.map(submit_until_refused, sources))


# Lets a holding or a mendable parser go, and waits until `count` complaints are parsed in all.
def work_off(daemon, count, seconds=180):
    open("go", "w").close()
    wait_despite_failures(daemon, lambda: total("PARSED") == count, seconds)
