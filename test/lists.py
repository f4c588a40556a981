#!/usr/bin/env python3
# Tests lists on the built program, with real sockets, pipes, files and signals.
import json
import os
import pathlib
import signal
import subprocess
import time

from harness import PORT, finish
from registries import Handler, Server, call_counts

HOLD = pathlib.Path("hold.txt")
INTERRUPTED = "chipsearch: interrupted, so there's no result\n"

at = Server(("127.0.0.1", PORT), Handler).start().at


# Pet N has chip number N. A pet is here once for each call about it.
def pets_asked(behavior):
    calls = call_counts.copy().elements()
    return sorted(int(call.chip) for call in calls if call.behavior == behavior)


def list_of(count):
    return "".join(f"{pet:015},Pet {pet}\n" for pet in range(1, count + 1))


def start(behaviors, lines, deadline, source="hold.txt", options=()):
    call_counts.clear()
    entries = [{"name": f"r{rank}", "url": f"{url}/{rank}"} for rank, url in enumerate(at(*behaviors))]
    pathlib.Path("registries.json").write_text(json.dumps(entries))
    HOLD.write_text(lines)
    return subprocess.Popen(
        [os.environ["PROGRAM"], "--list", source, "--again", HOLD, "--deadline", deadline]
        + list(options),
        stdin=subprocess.PIPE,
        stdout=subprocess.PIPE,
        stderr=subprocess.PIPE,
        text=True,
    )


# A silent registry gets the first eight calls and no more, and doesn't delay the other.
code, stdout, stderr = finish(start(["silent", "lists_even_chips"], list_of(100), "1900ms"))
assert (code, stderr) == (6, ""), (code, stderr)
assert stdout.endswith("100: 0 match, 50 provisional, 0 unregistered, 50 inconclusive, 0 bad.\n")
assert stdout.count("  r0: time ran out\n") == 8
assert stdout.count("  r0: it couldn't be asked in time\n") == 92
assert pets_asked("silent") == list(range(1, 9)), call_counts

# If it's skipped, it gets none, and the run ends long before its deadline.
process = start(["lists_even_chips", "silent"], list_of(1000), "10m", options=["--skip", "r1"])
code, stdout, stderr = finish(process)
assert (code, stderr) == (6, ""), (code, stderr)
assert stdout.endswith("500 match, 0 provisional, 0 unregistered, 500 inconclusive, 0 bad.\n")
assert stdout.count("  r1: it was skipped\n") == 500
assert pets_asked("lists_even_chips") == list(range(1, 1001)) and not pets_asked("silent"), call_counts
assert HOLD.read_text().splitlines() == list_of(1000).splitlines()[::2]

# An interrupt leaves the file alone, during the search or while the list is being read.
process = start(["lists_even_chips", "silent"], f"{2:015}\n{1:015}\n{4:015}\n", "10m")
assert os.read(process.stdout.fileno(), 4096).startswith(b"Line 1\nMATCH: ")
process.send_signal(signal.SIGINT)
assert finish(process) == (-signal.SIGINT, "", INTERRUPTED)
assert HOLD.read_text().count("\n") == 3

process = start(["lists_even_chips"], list_of(1), "10m", source="-")
process.stdin.write("\n" * 1_000_000)  # This returns once the program is reading.
process.stdin.flush()
process.send_signal(signal.SIGINT)
assert finish(process) == (-signal.SIGINT, "", INTERRUPTED)
assert HOLD.read_text() == list_of(1)

# So does a report whose reader has gone.
process = start(["lists_even_chips"], list_of(2000), "10m")
process.stdout.close()
assert process.wait(20) == 1
assert HOLD.read_text() == list_of(2000)

# A reader that's slow, such as a pager, doesn't hold up the search.
process = start(["lists_even_chips"], list_of(3000), "10m")
give_up = time.monotonic() + 30
while 3000 not in pets_asked("lists_even_chips") and time.monotonic() < give_up:
    time.sleep(0.1)
was_all_asked = 3000 in pets_asked("lists_even_chips")
code, stdout, stderr = finish(process)
assert was_all_asked and (code, stderr, HOLD.read_text()) == (0, "", ""), (code, stderr)
*entries, total = stdout.split("\n\n")
assert total.startswith("Total 3000: 1500 match, ") and len(entries) == 3000, total
for pet, entry in enumerate(entries, 1):
    word = "UNREGISTERED" if pet % 2 else "MATCH"
    assert entry.startswith(f"Line {pet}: Pet {pet}\n{word}: ") and f"{pet:015}" in entry, entry

# A report that's sent to the --again file is a change to it. A device is still written.
HOLD.write_text("12\n")
report = 'Line 1\nBAD NUMBER: "12" wasn\'t searched.\n\n'
report += "Total 1: 0 match, 0 provisional, 0 unregistered, 0 inconclusive, 1 bad.\n"
command = [os.environ["PROGRAM"], "--list", HOLD, "--again"]
for again, code, saved in [
    ("out.txt", 1, ""),
    ("/dev/null", 6, ""),
    ("/dev/stdout", 6, "12\n"),
    ("/dev/fd/1", 6, "12\n"),
]:
    with open("out.txt", "w") as out:
        ended = subprocess.run(command + [again], stdout=out, stderr=subprocess.PIPE, timeout=20)
    assert ended.returncode == code and (b"changed" in ended.stderr) == (code == 1), ended
    assert pathlib.Path("out.txt").read_text() == report + saved, again

# So is a pipe.
ended = subprocess.run(command + ["/dev/stderr"], capture_output=True, text=True, timeout=20)
assert (ended.returncode, ended.stdout, ended.stderr) == (6, report, "12\n"), ended

# Far more animals than any shelter has.
code, stdout, stderr = finish(start(["silent", "lists_even_chips"], list_of(50_000), "3s"))
assert (code, stderr) == (6, "") and stdout.count("\n\n") == 50_000, (code, stderr)
assert HOLD.read_text() == list_of(50_000)
