#!/usr/bin/env python3
# A parser for trying out `--parser`. It hangs on mail that begins with "hang".
import json, sys, time

while line := sys.stdin.buffer.readline():
    id, size = map(int, line.split())
    mail = sys.stdin.buffer.read(size)
    while mail.startswith(b"hang"):
        time.sleep(60)
    print(id, "parsed", json.dumps({"bytes": len(mail)}), flush=True)
