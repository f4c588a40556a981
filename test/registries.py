# Fake registries on real sockets. One server stands in for many, about any chip. A registry's URL
# ends in /BEHAVIOR/RANK, and a behavior's name may be followed by its arguments, after commas.
import collections
import http.server
import json
import queue
import sys
import threading
import time

Call = collections.namedtuple("Call", "behavior rank chip")

call_counts = collections.Counter()
stalled_calls = queue.Queue()  # Each is an event that's set when the program hangs up.


def match_for(chip):
    return json.dumps({"chip": chip, "status": "registered", "owner": "Ann Lee"}).encode()


def no_record_for(chip):
    return json.dumps({"chip": chip, "status": "no_record"}).encode()


BODIES = {"listed": match_for, "unlisted": no_record_for}


class Handler(http.server.BaseHTTPRequestHandler):
    def do_GET(self):
        _, behavior, rank, resource, self.chip = self.path.split("/")
        assert resource == "chips", self.path
        call = Call(behavior, int(rank), self.chip)
        call_counts[call] += 1
        self.is_first_call = call_counts[call] == 1

        name, *arguments = behavior.split(",")
        BEHAVIORS[name](self, *arguments)

    def send_head(self, status, length, headers=()):
        self.send_response(status)
        for name, value in headers:
            self.send_header(name, value)
        if length is not None:
            self.send_header("Content-Length", str(length))
        self.end_headers()

    # The stated length needn't be the body's, and may be None.
    def reply_stating(self, length, body):
        self.send_head(200, length)
        self.wfile.write(body)

    def reply(self, body):
        self.reply_stating(len(body), body)

    def log_message(self, *_):
        pass


class Server(http.server.ThreadingHTTPServer):
    request_queue_size = 1024

    # A call that's canceled ends with a reset, and so does a handshake that's refused.
    def handle_error(self, request, address):
        if not isinstance(sys.exc_info()[1], OSError):
            super().handle_error(request, address)

    def start(self):
        threading.Thread(target=self.serve_forever, daemon=True).start()
        return self

    def origin(self):
        return f"http://127.0.0.1:{self.server_port}"

    # The URLs of registries that behave so, less their ranks.
    def at(self, *behaviors):
        return [f"{self.origin()}/{behavior}" for behavior in behaviors]


BEHAVIORS = {}


def behavior(answer):
    BEHAVIORS[answer.__name__] = answer
    return answer


@behavior
def listed(call):
    call.reply(match_for(call.chip))


@behavior
def unlisted(call):
    call.reply(no_record_for(call.chip))


@behavior
def lists_even_chips(call):
    if int(call.chip) % 2 == 0:
        listed(call)
    else:
        unlisted(call)


@behavior
def slowly_unlisted(call):
    time.sleep(0.2)
    unlisted(call)


@behavior
def silent(call):
    hung_up = threading.Event()
    stalled_calls.put(hung_up)
    try:
        call.rfile.read()
    finally:
        hung_up.set()


@behavior
def stalls_once(call):
    if call.is_first_call:
        silent(call)
    else:
        listed(call)


@behavior
def no_length(call):
    call.reply_stating(None, match_for(call.chip))


@behavior
def cut_once(call):
    body = match_for(call.chip)
    call.reply_stating(len(body), body[:20] if call.is_first_call else body)


@behavior
def cut_once_with_no_length(call):
    body = match_for(call.chip)
    call.reply_stating(None, body[:20] if call.is_first_call else body)


@behavior
def unfinished(call):
    body = no_record_for(call.chip)
    call.reply_stating(len(body) + 1, body)


@behavior
def huge(call):
    call.reply_stating(1 << 40, no_record_for(call.chip))


@behavior
def endless(call, length=1 << 40):
    call.reply_stating(length, no_record_for(call.chip))
    while True:
        call.wfile.write(b" " * 65536)


@behavior
def endless_with_no_length(call):
    endless(call, length=None)


@behavior
def deeply_nested(call, field):
    nested = b"[" * 8_000_000 + b"]" * 8_000_000
    call.reply(match_for(call.chip)[:-1] + b', "%s": %s}' % (field.encode(), nested))


@behavior
def busy_and_cut(call):
    call.send_head(429, 10, [("Retry-After", "3600")])


@behavior
def moved_and_cut(call):
    call.send_head(301, 10)


# The first call is hung up on after `size` bytes of its reply, and any other gets a whole match.
@behavior
def framed(call, framing, first_reply, size):
    if call.is_first_call:
        body = BODIES[first_reply](call.chip)
        sent = body[: int(size)]
    else:
        body = sent = match_for(call.chip)

    if framing == "chunks":
        head = b"HTTP/1.1 200 OK\r\nTransfer-Encoding: chunked\r\n\r\n%x\r\n" % len(body)
        last_chunk = b"\r\n0\r\n\r\n" if sent == body else b""
        call.wfile.write(head + sent + last_chunk)
    else:
        call.reply_stating(len(body) if framing == "length" else None, sent)
