# Parsers that the scripts pass to `harness.serving`. A question with ID 0 is the sample.
import sys
from harness import PROGRAM

# It fails the sample, so that every complaint stays waiting.
BROKEN_PARSER = "#!/bin/sh\nexit 1\n"

# The same until there's a file named "go", and then the built-in parser.
MENDABLE_PARSER = f"#!/bin/sh\n[ -e go ] && exec '{PROGRAM}' parse\n"

# It passes the sample, and holds on to a complaint until there's that file. Mail that's a number
# gets an answer of that length.
HOLDING_PARSER = f"""#!{sys.executable} -S
import os, sys, time
while line := sys.stdin.buffer.readline():
    id, size = map(int, line.split())
    while id and not os.path.exists("go"):
        time.sleep(0.1)
    mail = sys.stdin.buffer.read(size)
    text = os.urandom(int(mail) // 2 if mail.isdigit() else 0).hex()
    print(id, "parsed", '"%s"' % text, flush=True)
"""

# It rejects each mail, which says how long the reason should be.
WORDY_PARSER = f"""#!{sys.executable} -S
import sys
while line := sys.stdin.buffer.readline():
    id, size = map(int, line.split())
    mail = sys.stdin.buffer.read(size)
    print(id, "rejected", "x" * (int(mail) if id else 1), flush=True)
"""
