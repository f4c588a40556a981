#!/usr/bin/env python3
# Tests the built program, $PROGRAM, with real sockets, time and signals. One server stands in for
# every registry, and the first part of a registry's path says how it behaves.
import collections
import contextlib
import http.server
import json
import os
import queue
import signal
import subprocess
import threading
import time

CHIP = "985112345678901"
NO_RECORD = json.dumps({"chip": CHIP, "status": "no_record"}).encode()
LISTED = json.dumps({"chip": CHIP, "status": "registered", "owner": "Ann Lee"}).encode()

call_counts = collections.Counter()
stalled_calls = queue.Queue()  # Each is an event that's set when the program hangs up.


class Registries(http.server.BaseHTTPRequestHandler):
    def do_GET(self):
        _, behavior, _rank, resource, chip = self.path.split("/")
        assert (resource, chip) == ("chips", CHIP), self.path
        call_counts[self.path] += 1
        is_first_call = call_counts[self.path] == 1

        if behavior == "silent" or (behavior == "stalls-once" and is_first_call):
            hung_up = threading.Event()
            stalled_calls.put(hung_up)
            with contextlib.suppress(ConnectionResetError):  # A canceled call ends with a reset.
                self.rfile.read()
            hung_up.set()
        elif behavior == "unlisted":
            self.reply(NO_RECORD, len(NO_RECORD))
        elif behavior == "unfinished":
            self.reply(NO_RECORD, len(NO_RECORD) + 1)
        elif behavior == "huge":
            self.reply(NO_RECORD, 1 << 40)
        elif behavior == "cut-once" and is_first_call:
            self.reply(LISTED[:20], len(LISTED))
        elif behavior == "cut-once-with-no-length":
            self.reply(LISTED[:20] if is_first_call else LISTED, None)
        else:
            self.reply(LISTED, len(LISTED))

    def reply(self, body, length):
        self.send_response(200)
        if length is not None:
            self.send_header("Content-Length", str(length))
        self.end_headers()
        self.wfile.write(body)

    def log_message(self, *_):
        pass


class Server(http.server.ThreadingHTTPServer):
    request_queue_size = 1024


server = Server(("127.0.0.1", int(os.environ["PORT"])), Registries)
threading.Thread(target=server.serve_forever, daemon=True).start()

# In a background job SIGINT is ignored, and without this the program would inherit that.
signal.signal(signal.SIGINT, signal.default_int_handler)


def start(behaviors, deadline):
    call_counts.clear()
    entries = [
        {"name": f"r{rank}", "url": f"http://127.0.0.1:{server.server_port}/{behavior}/{rank}"}
        for rank, behavior in enumerate(behaviors)
    ]
    with open("registries.json", "w") as file:
        json.dump(entries, file)

    return subprocess.Popen(
        [os.environ["PROGRAM"], CHIP, "--deadline", deadline],
        stdout=subprocess.PIPE,
        stderr=subprocess.PIPE,
        text=True,
    )


def finish(process):
    try:
        stdout, stderr = process.communicate(timeout=20)
    finally:
        process.kill()
    return process.returncode, stdout, stderr


# The default deadline here is far longer than `finish` waits.
def expect_result(behaviors, exit_code, text, deadline="10m"):
    code, stdout, stderr = finish(start(behaviors, deadline))
    assert code == exit_code and text in stdout and stderr == "", (behaviors, code, stdout, stderr)


# An interrupt closes the open calls, and the program ends by that signal.
process = start(["silent", "silent"], "10m")
calls = [stalled_calls.get(timeout=20) for _ in range(2)]
process.send_signal(signal.SIGINT)
ending = finish(process)
assert ending == (-signal.SIGINT, "", "chipsearch: interrupted, so there's no result\n"), ending
assert all(hung_up.wait(5) for hung_up in calls)

# Each verdict. A match doesn't wait for the silent registry below it.
expect_result(["unlisted", "listed", "silent"], 0, "registered with r1.\n")
expect_result(["silent", "listed"], 3, "  r0: time ran out\n", deadline="3s")
expect_result(["unlisted", "unlisted"], 4, "UNREGISTERED")
started = time.monotonic()
expect_result(["unlisted", "silent"], 5, "  r1: time ran out\n", deadline="1s")
assert 1 <= time.monotonic() - started < 5

# Broken replies are retried, and never count as "no record".
for behavior in ["stalls-once", "cut-once", "cut-once-with-no-length"]:
    expect_result([behavior], 0, "  Owner: Ann Lee\n")
expect_result(["unfinished"], 5, "  r0: ", deadline="1s")
expect_result(["huge"], 5, "  r0: ")

# Far more registries than any shelter has.
expect_result(["unlisted"] * 500, 4, "UNREGISTERED")
expect_result(["unlisted"] * 499 + ["listed"], 0, "registered with r499.\n")
