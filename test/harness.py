# What the scripts share: running the built program, $PROGRAM, against the fake registries.
import json
import os
import pathlib
import signal
import subprocess

from registries import call_counts

PORT = int(os.environ["PORT"])
CHIP = "985112345678901"
HOLD = pathlib.Path("hold.txt")
INTERRUPTED = (-signal.SIGINT, "", "chipsearch: interrupted, so there's no result\n")

# In a background job SIGINT is ignored, and without this the program would inherit that.
signal.signal(signal.SIGINT, signal.default_int_handler)


# The registries are named r0, r1 and so on.
def start(urls, *arguments, stdout=subprocess.PIPE, max_open_files=None):
    call_counts.clear()
    registries = [{"name": f"r{rank}", "url": f"{url}/{rank}"} for rank, url in enumerate(urls)]
    with open("registries.json", "w") as file:
        json.dump(registries, file)

    command = [os.environ["PROGRAM"], *arguments]
    if max_open_files is not None:
        command = ["sh", "-c", f'ulimit -n {max_open_files} && exec "$@"', "sh", *command]
    return subprocess.Popen(
        command, stdin=subprocess.PIPE, stdout=stdout, stderr=subprocess.PIPE, text=True
    )


# The default deadline here is far longer than `finish` waits.
def start_chip(urls, deadline="10m"):
    return start(urls, CHIP, "--deadline", deadline)


# Pet N is on line N, and has chip number N.
def list_of(count):
    return "".join(f"{pet:015},Pet {pet}\n" for pet in range(1, count + 1))


# The list is put in HOLD, which is also the --again file unless another is given.
def start_list(urls, lines, *options, deadline="10m", source=HOLD, again=HOLD, **how):
    HOLD.write_text(lines)
    return start(urls, "--list", source, "--again", again, "--deadline", deadline, *options, **how)


def finish(process, timeout=20):
    try:
        stdout, stderr = process.communicate(timeout=timeout)
    finally:
        process.kill()
    return process.returncode, stdout, stderr


def expect_result(urls, exit_code, text, deadline="10m"):
    code, stdout, stderr = finish(start_chip(urls, deadline))
    assert code == exit_code and text in stdout and stderr == "", (urls, code, stdout, stderr)
