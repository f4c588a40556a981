# What's checked over both HTTP and HTTPS. `at` is the method of the server to check against.
import time

from harness import CHIP, expect_result
from registries import BODIES, call_counts


# The inconclusive search has a deadline of `seconds`, and has to end just after it.
def check_verdicts(at, seconds):
    # A match doesn't wait for the silent registry below it.
    expect_result(at("unlisted", "listed", "silent"), 0, "registered with r1.\n")
    expect_result(at("silent", "listed"), 3, "  r0: time ran out\n", deadline="3s")
    expect_result(at("unlisted", "unlisted"), 4, "UNREGISTERED")

    started = time.monotonic()
    expect_result(at("unlisted", "silent"), 5, "  r1: time ran out\n", deadline=f"{seconds}s")
    assert seconds <= time.monotonic() - started < seconds + 4


# Broken replies are retried, and never count as "no record".
def check_broken_replies(at):
    for behavior in ["stalls_once", "cut_once", "cut_once_with_no_length"]:
        expect_result(at(behavior), 0, "  Owner: Ann Lee\n")
    for behavior in ["unfinished", "huge"]:
        expect_result(at(behavior), 5, "  r0: ", deadline="1s")


# However a server marks the end of a reply, a whole one counts at once. One that's cut off never
# counts, and is asked for again.
def check_framings(at):
    for framing in ["length", "chunks", "hang-up"]:
        for reply, exit_code, text in [("listed", 0, "Ann Lee"), ("unlisted", 4, "UNREGISTERED")]:
            whole = len(BODIES[reply](CHIP))
            for size in [whole, whole - 1, whole // 2, 0]:
                urls = at(f"framed,{framing},{reply},{size}")
                expected = (exit_code, text) if size == whole else (0, "Ann Lee")
                expect_result(urls, *expected, deadline="5s")
                assert list(call_counts.values()) == [1 if size == whole else 2], call_counts
