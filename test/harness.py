# What the scripts share: fake registries, and running the built program, $PROGRAM. One server
# stands in for many registries, and the first part of a registry's path says how it behaves.
import collections
import contextlib
import http.server
import json
import os
import queue
import signal
import subprocess
import threading

PORT = int(os.environ["PORT"])
CHIP = "985112345678901"
NO_RECORD = json.dumps({"chip": CHIP, "status": "no_record"}).encode()
LISTED = json.dumps({"chip": CHIP, "status": "registered", "owner": "Ann Lee"}).encode()
BODIES = {"unlisted": NO_RECORD, "listed": LISTED}

call_counts = collections.Counter()
stalled_calls = queue.Queue()  # Each is an event that's set when the program hangs up.


class Registries(http.server.BaseHTTPRequestHandler):
    def do_GET(self):
        _, behavior, _rank, resource, chip = self.path.split("/")
        assert (resource, chip) == ("chips", CHIP), self.path
        call_counts[self.path] += 1
        is_first_call = call_counts[self.path] == 1

        if behavior == "silent" or (behavior == "stalls-once" and is_first_call):
            hung_up = threading.Event()
            stalled_calls.put(hung_up)
            with contextlib.suppress(OSError):  # A canceled call ends with a reset.
                self.rfile.read()
            hung_up.set()
        elif behavior == "unlisted":
            self.reply(NO_RECORD, len(NO_RECORD))
        elif behavior == "unfinished":
            self.reply(NO_RECORD, len(NO_RECORD) + 1)
        elif behavior == "huge":
            self.reply(NO_RECORD, 1 << 40)
        elif behavior in ["endless", "endless-with-no-length"]:
            self.reply(NO_RECORD, 1 << 40 if behavior == "endless" else None)
            with contextlib.suppress(OSError):
                while True:
                    self.wfile.write(b" " * 65536)
        elif behavior == "deeply-nested":
            body = LISTED[:-1] + b', "extra": ' + b"[" * 8_000_000 + b"]" * 8_000_000 + b"}"
            self.reply(body, len(body))
        elif behavior == "deeply-nested-pet":
            body = LISTED[:-1] + b', "pet": ' + b"[" * 8_000_000 + b"]" * 8_000_000 + b"}"
            self.reply(body, len(body))
        elif behavior == "busy-and-cut":
            self.send_response(429)
            self.send_header("Retry-After", "3600")
            self.send_header("Content-Length", "10")
            self.end_headers()
        elif behavior == "moved-and-cut":
            self.send_response(301)
            self.send_header("Content-Length", "10")
            self.end_headers()
        elif behavior == "no-length":
            self.reply(LISTED, None)
        elif behavior.startswith("framed,"):
            _, framing, first_reply, size = behavior.split(",")
            if is_first_call:
                self.reply_framed(framing, BODIES[first_reply], int(size))
            else:
                self.reply_framed(framing, LISTED, len(LISTED))
        elif behavior == "cut-once" and is_first_call:
            self.reply(LISTED[:20], len(LISTED))
        elif behavior == "cut-once-with-no-length":
            self.reply(LISTED[:20] if is_first_call else LISTED, None)
        else:
            self.reply(LISTED, len(LISTED))

    def reply(self, body, length):
        self.send_response(200)
        if length is not None:
            self.send_header("Content-Length", str(length))
        self.end_headers()
        self.wfile.write(body)

    # Hangs up after `size` bytes of the body.
    def reply_framed(self, framing, body, size):
        if framing == "chunks":
            head = b"HTTP/1.1 200 OK\r\nTransfer-Encoding: chunked\r\n\r\n%x\r\n" % len(body)
            last_chunk = b"\r\n0\r\n\r\n" if size == len(body) else b""
            self.wfile.write(head + body[:size] + last_chunk)
        else:
            self.reply(body[:size], len(body) if framing == "length" else None)

    def log_message(self, *_):
        pass


class Server(http.server.ThreadingHTTPServer):
    request_queue_size = 1024


def serve(server):
    threading.Thread(target=server.serve_forever, daemon=True).start()


# In a background job SIGINT is ignored, and without this the program would inherit that.
signal.signal(signal.SIGINT, signal.default_int_handler)


def start(urls, deadline):
    call_counts.clear()
    entries = [{"name": f"r{rank}", "url": f"{url}/{rank}"} for rank, url in enumerate(urls)]
    with open("registries.json", "w") as file:
        json.dump(entries, file)

    return subprocess.Popen(
        [os.environ["PROGRAM"], CHIP, "--deadline", deadline],
        stdout=subprocess.PIPE,
        stderr=subprocess.PIPE,
        text=True,
    )


def finish(process):
    try:
        stdout, stderr = process.communicate(timeout=20)
    finally:
        process.kill()
    return process.returncode, stdout, stderr


# The default deadline here is far longer than `finish` waits.
def expect_result(urls, exit_code, text, deadline="10m"):
    code, stdout, stderr = finish(start(urls, deadline))
    assert code == exit_code and text in stdout and stderr == "", (urls, code, stdout, stderr)


# However a server marks the end of a reply, a whole one counts at once. One that's cut off never
# counts, and is asked for again.
def check_framings(at):
    for framing in ["length", "chunks", "hang-up"]:
        for reply, exit_code, text in [("listed", 0, "Ann Lee"), ("unlisted", 4, "UNREGISTERED")]:
            whole = len(BODIES[reply])
            for size in [whole, whole - 1, whole // 2, 0]:
                urls = at(f"framed,{framing},{reply},{size}")
                expected = (exit_code, text) if size == whole else (0, "Ann Lee")
                expect_result(urls, *expected, deadline="5s")
                assert list(call_counts.values()) == [1 if size == whole else 2], call_counts
