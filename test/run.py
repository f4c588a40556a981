#!/usr/bin/env python3
# Tests the built program with real sockets, time and signals.
import signal

from checks import check_broken_replies, check_framings, check_verdicts
from harness import CHIP, INTERRUPTED, PORT, expect_result, finish, start_chip
from registries import Call, Handler, Server, call_counts, stalled_calls

at = Server(("127.0.0.1", PORT), Handler).start().at

# An interrupt closes the open calls, and the program ends by that signal.
process = start_chip(at("silent", "silent"))
calls = [stalled_calls.get(timeout=20) for _ in range(2)]
process.send_signal(signal.SIGINT)
ending = finish(process)
assert ending == INTERRUPTED, ending
assert all(hung_up.wait(5) for hung_up in calls)

check_verdicts(at, seconds=1)
check_broken_replies(at)
check_framings(at)

# These aren't retried. The first two start with a whole "no record", which mustn't count.
expect_result(at("endless"), 5, "  r0: its reply was cut short\n")
expect_result(at("endless_with_no_length"), 5, "  r0: its reply was cut short\n")
expect_result(at("busy_and_cut"), 5, "  r0: it replied with HTTP status 429\n")
expect_result(at("moved_and_cut", "listed"), 3, " 301", deadline="3s")
assert call_counts[Call("moved_and_cut", 0, CHIP)] == 1, call_counts

# A reply that's nearly as large as is allowed, and nested as deeply as it can be.
expect_result(at("deeply_nested,extra"), 0, "  Owner: Ann Lee\n")
expect_result(at("deeply_nested,pet"), 0, "]]]\n  Owner: Ann Lee\n")

# Far more registries than any shelter has.
expect_result(at("unlisted") * 500, 4, "UNREGISTERED")
expect_result(at("unlisted") * 499 + at("listed"), 0, "registered with r499.\n")
