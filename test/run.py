#!/usr/bin/env python3
# Tests the built program with real sockets, time and signals.
import signal
import time

from harness import CHIP, INTERRUPTED, PORT, check_framings, expect_result, finish, start_chip
from registries import Call, Handler, Server, call_counts, stalled_calls

at = Server(("127.0.0.1", PORT), Handler).start().at

# An interrupt closes the open calls, and the program ends by that signal.
process = start_chip(at("silent", "silent"))
calls = [stalled_calls.get(timeout=20) for _ in range(2)]
process.send_signal(signal.SIGINT)
ending = finish(process)
assert ending == INTERRUPTED, ending
assert all(hung_up.wait(5) for hung_up in calls)

# Each verdict. A match doesn't wait for the silent registry below it.
expect_result(at("unlisted", "listed", "silent"), 0, "registered with r1.\n")
expect_result(at("silent", "listed"), 3, "  r0: time ran out\n", deadline="3s")
expect_result(at("unlisted", "unlisted"), 4, "UNREGISTERED")
started = time.monotonic()
expect_result(at("unlisted", "silent"), 5, "  r1: time ran out\n", deadline="1s")
assert 1 <= time.monotonic() - started < 5

# Broken replies are retried, and never count as "no record".
for behavior in ["stalls_once", "cut_once", "cut_once_with_no_length"]:
    expect_result(at(behavior), 0, "  Owner: Ann Lee\n")
expect_result(at("unfinished"), 5, "  r0: ", deadline="1s")
expect_result(at("huge"), 5, "  r0: ", deadline="1s")
check_framings(at)

# These aren't retried. The first two start with a whole "no record", which mustn't count.
expect_result(at("endless"), 5, "  r0: its reply was cut short\n")
expect_result(at("endless_with_no_length"), 5, "  r0: its reply was cut short\n")
expect_result(at("busy_and_cut"), 5, "  r0: it replied with HTTP status 429\n")
expect_result(at("moved_and_cut", "listed"), 3, " 301", deadline="3s")
assert call_counts[Call("moved_and_cut", 0, CHIP)] == 1, call_counts

# A reply that's nearly as large as is allowed, and nested as deeply as it can be.
expect_result(at("deeply_nested,extra"), 0, "  Owner: Ann Lee\n")
expect_result(at("deeply_nested,pet"), 0, "]]]\n  Owner: Ann Lee\n")

# Far more registries than any shelter has.
expect_result(at("unlisted") * 500, 4, "UNREGISTERED")
expect_result(at("unlisted") * 499 + at("listed"), 0, "registered with r499.\n")
