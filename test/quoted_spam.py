#!/usr/bin/env python3
# A spammer writes the mail that a report quotes. That mustn't be able to slow the built-in parser,
# or the report would time out and its source be isolated.
import itertools, json, os
from harness import REPORT_FIELDS, largest_mail, run

REPORT = REPORT_FIELDS + b"\n--b\nContent-Type: message/rfc822\n\n"


def digest(level):
    return b"Content-Type: multipart/digest; boundary=q%02d\n\n--q%02d\n\n" % (level, level)


def multipart(level):
    return b"Content-Type: multipart/mixed; boundary=q%02d\n\n--q%02d\n" % (level, level)


def attachment(_):
    return b"Content-Type: message/rfc822\n\n"


def forward(level):
    return multipart(level) + attachment(level)


def check(layer, depth, line):
    mail = largest_mail(REPORT + b"".join(map(layer, range(depth))) + b"\n", line)
    question = b"1 %d\n%b" % (len(mail), mail)
    before = os.times().children_user
    answer = run("parse", mail=question)
    seconds = os.times().children_user - before

    case = f"{depth} of {layer.__name__} around {line}"
    assert json.loads(answer.removeprefix("1 parsed "))["source_ip"] == "192.0.2.1", case
    assert seconds < 1, f"{case} took {seconds:.1f} s of the processor"


# Each way to nest mail, around text, near boundaries, empty parts and header fields.
layers = [digest, multipart, attachment, forward]
lines = [b"spam\n", b"--\n", b"--q\n", b"--q00\n", b"a:\n"]
for layer, depth, line in itertools.product(layers, [1, 49, 200], lines):
    check(layer, depth, line)
