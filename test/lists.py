#!/usr/bin/env python3
# Tests lists on the built program, with real sockets, pipes, files and signals.
import os
import pathlib
import signal
import time

from harness import HOLD, INTERRUPTED, PORT, finish, list_of, start_list
from registries import Handler, Server, call_counts

at = Server(("127.0.0.1", PORT), Handler).start().at


# A pet is here once for each call about it.
def pets_asked(behavior):
    calls = call_counts.copy().elements()
    return sorted(int(call.chip) for call in calls if call.behavior == behavior)


# A silent registry gets the first eight calls and no more, and doesn't delay the other.
process = start_list(at("silent", "lists_even_chips"), list_of(100), deadline="1900ms")
code, stdout, stderr = finish(process)
assert (code, stderr) == (6, ""), (code, stderr)
assert stdout.endswith("100: 0 match, 50 provisional, 0 unregistered, 50 inconclusive, 0 bad.\n")
assert stdout.count("  r0: time ran out\n") == 8
assert stdout.count("  r0: it couldn't be asked in time\n") == 92
assert pets_asked("silent") == list(range(1, 9)), call_counts

# If it's skipped, it gets none, and the run ends long before its deadline.
process = start_list(at("lists_even_chips", "silent"), list_of(1000), "--skip", "r1")
code, stdout, stderr = finish(process)
assert (code, stderr) == (6, ""), (code, stderr)
assert stdout.endswith("500 match, 0 provisional, 0 unregistered, 500 inconclusive, 0 bad.\n")
assert stdout.count("  r1: it was skipped\n") == 500
assert pets_asked("lists_even_chips") == list(range(1, 1001)), call_counts
assert pets_asked("silent") == [], call_counts
assert HOLD.read_text().splitlines() == list_of(1000).splitlines()[::2]

# An interrupt leaves the file alone, during the search or while the list is being read.
process = start_list(at("lists_even_chips", "silent"), f"{2:015}\n{1:015}\n{4:015}\n")
assert os.read(process.stdout.fileno(), 4096).startswith(b"Line 1\nMATCH: ")
process.send_signal(signal.SIGINT)
assert finish(process) == INTERRUPTED
assert HOLD.read_text().count("\n") == 3

process = start_list(at("lists_even_chips"), list_of(1), source="-")
process.stdin.write("\n" * 1_000_000)  # This returns once the program is reading.
process.stdin.flush()
process.send_signal(signal.SIGINT)
assert finish(process) == INTERRUPTED
assert HOLD.read_text() == list_of(1)

# So does a report whose reader has gone.
process = start_list(at("lists_even_chips"), list_of(2000))
process.stdout.close()
assert process.wait(20) == 1
assert HOLD.read_text() == list_of(2000)

# A reader that's slow, such as a pager, doesn't hold up the search.
process = start_list(at("lists_even_chips"), list_of(3000))
give_up = time.monotonic() + 30
while 3000 not in pets_asked("lists_even_chips") and time.monotonic() < give_up:
    time.sleep(0.1)
was_all_asked = 3000 in pets_asked("lists_even_chips")
code, stdout, stderr = finish(process)
assert was_all_asked and (code, stderr, HOLD.read_text()) == (0, "", ""), (code, stderr)
*entries, total = stdout.split("\n\n")
assert total.startswith("Total 3000: 1500 match, ") and len(entries) == 3000, total
for pet, entry in enumerate(entries, 1):
    word = "UNREGISTERED" if pet % 2 else "MATCH"
    assert entry.startswith(f"Line {pet}: Pet {pet}\n{word}: ") and f"{pet:015}" in entry, entry

# A report that's sent to the --again file is a change to it. A device is still written.
report = 'Line 1\nBAD NUMBER: "12" wasn\'t searched.\n\n'
report += "Total 1: 0 match, 0 provisional, 0 unregistered, 0 inconclusive, 1 bad.\n"
for again, exit_code, saved in [
    ("out.txt", 1, ""),
    ("/dev/null", 6, ""),
    ("/dev/stdout", 6, "12\n"),
    ("/dev/fd/1", 6, "12\n"),
]:
    with open("out.txt", "w") as out:
        code, _, stderr = finish(start_list(at("listed"), "12\n", again=again, stdout=out))
    assert code == exit_code and ("changed" in stderr) == (exit_code == 1), (again, code, stderr)
    assert pathlib.Path("out.txt").read_text() == report + saved, again

# So is a pipe.
ending = finish(start_list(at("listed"), "12\n", again="/dev/stderr"))
assert ending == (6, report, "12\n"), ending

# Far more animals than any shelter has.
process = start_list(at("silent", "lists_even_chips"), list_of(50_000), deadline="3s")
code, stdout, stderr = finish(process)
assert (code, stderr) == (6, "") and stdout.count("\n\n") == 50_000, (code, stderr)
assert HOLD.read_text() == list_of(50_000)
