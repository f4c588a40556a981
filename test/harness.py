# What the scripts share: running the built program, $PROGRAM, against the fake registries.
import json
import os
import signal
import subprocess

from registries import BODIES, call_counts

PORT = int(os.environ["PORT"])
CHIP = "985112345678901"

# In a background job SIGINT is ignored, and without this the program would inherit that.
signal.signal(signal.SIGINT, signal.default_int_handler)


def start(urls, deadline):
    call_counts.clear()
    entries = [{"name": f"r{rank}", "url": f"{url}/{rank}"} for rank, url in enumerate(urls)]
    with open("registries.json", "w") as file:
        json.dump(entries, file)

    return subprocess.Popen(
        [os.environ["PROGRAM"], CHIP, "--deadline", deadline],
        stdout=subprocess.PIPE,
        stderr=subprocess.PIPE,
        text=True,
    )


def finish(process):
    try:
        stdout, stderr = process.communicate(timeout=20)
    finally:
        process.kill()
    return process.returncode, stdout, stderr


# The default deadline here is far longer than `finish` waits.
def expect_result(urls, exit_code, text, deadline="10m"):
    code, stdout, stderr = finish(start(urls, deadline))
    assert code == exit_code and text in stdout and stderr == "", (urls, code, stdout, stderr)


# However a server marks the end of a reply, a whole one counts at once. One that's cut off never
# counts, and is asked for again.
def check_framings(at):
    for framing in ["length", "chunks", "hang-up"]:
        for reply, exit_code, text in [("listed", 0, "Ann Lee"), ("unlisted", 4, "UNREGISTERED")]:
            whole = len(BODIES[reply](CHIP))
            for size in [whole, whole - 1, whole // 2, 0]:
                urls = at(f"framed,{framing},{reply},{size}")
                expected = (exit_code, text) if size == whole else (0, "Ann Lee")
                expect_result(urls, *expected, deadline="5s")
                assert list(call_counts.values()) == [1 if size == whole else 2], call_counts
