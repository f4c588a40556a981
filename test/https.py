#!/usr/bin/env python3
# Tests the built program over HTTPS. The certificates are made afresh by the openssl command, and
# SSL_CERT_FILE has the program trust this test's authority in place of the system's.
import os
import signal
import socket
import ssl
import subprocess
import time

from checks import check_broken_replies, check_framings, check_verdicts
from harness import HOLD, INTERRUPTED, PORT, expect_result, finish, list_of, start_chip, start_list
from registries import Handler, Server


def openssl(arguments):
    subprocess.run(["openssl", *arguments.split()], check=True, capture_output=True)


NEW_KEY = "-newkey ec -pkeyopt ec_paramgen_curve:P-256 -nodes"


def make_authority(name):
    openssl(f"req -x509 {NEW_KEY} -subj /CN={name} -keyout {name}.key -out {name}.pem")


class TlsHandler(Handler):
    def finish(self):
        super().finish()
        if self.server.sends_close_notify:
            self.connection.unwrap()


class TlsServer(Server):
    connections = handshakes = 0

    def finish_request(self, request, address):
        self.connections += 1
        with self.context.wrap_socket(request, server_side=True) as connection:
            self.handshakes += 1
            super().finish_request(connection, address)

    def origin(self):
        return f"https://localhost:{self.server_port}"


def serve_tls(authority="authority", host="localhost", days=1, sends_close_notify=True):
    server = TlsServer(("127.0.0.1", 0), TlsHandler)
    server.sends_close_notify = sends_close_notify
    port = server.server_port
    openssl(f"req {NEW_KEY} -subj /CN={host} -keyout {port}.key -out {port}.csr")
    with open(f"{port}.ext", "w") as file:
        file.write(f"subjectAltName=DNS:{host}\nextendedKeyUsage=serverAuth\n")
    openssl(
        f"x509 -req -in {port}.csr -extfile {port}.ext -days {days} -out {port}.pem"
        f" -CA {authority}.pem -CAkey {authority}.key -set_serial {port}"
    )

    server.context = ssl.SSLContext(ssl.PROTOCOL_TLS_SERVER)
    server.context.load_cert_chain(f"{port}.pem", f"{port}.key")
    return server.start()


make_authority("authority")
make_authority("stranger")
os.environ["SSL_CERT_FILE"] = os.path.abspath("authority.pem")
at = serve_tls().at

check_verdicts(at, seconds=3)
check_broken_replies(at)
check_framings(at)

# Many servers, Python's among them, hang up without TLS's close_notify.
at_abrupt = serve_tls(sends_close_notify=False).at
expect_result(at_abrupt("no_length"), 0, "  Owner: Ann Lee\n", deadline="5s")
check_framings(at_abrupt)

# A server that can't show that it's the registry is never asked, believed or tried again.
for impostor, reason in [
    (serve_tls(authority="stranger"), "isn't trusted"),
    (serve_tls(host="other.example"), "doesn't have this host"),
    (serve_tls(days=-1), "has expired"),
]:
    for urls, exit_code in [
        (impostor.at("unlisted") + at("unlisted"), 5),
        (impostor.at("listed") + at("unlisted"), 5),
        (impostor.at("unlisted") + at("listed"), 3),
    ]:
        impostor.connections = impostor.handshakes = 0
        code, stdout, stderr = finish(start_chip(urls))
        gap = f"  r0: not sent, because the peer's certificate {reason}"
        assert code == exit_code and gap in stdout, (code, stdout, stderr)
        assert "  r1: " not in stdout, stdout
        assert (impostor.connections, impostor.handshakes) == (1, 0), urls

# A handshake that stalls is ended by an interrupt, by a match above it, and by the deadline.
with socket.create_server(("127.0.0.1", PORT)) as listener:
    mute = [f"https://localhost:{PORT}/mute"]
    listener.settimeout(20)
    process = start_chip(mute)
    with listener.accept()[0] as connection:
        connection.settimeout(20)
        assert connection.recv(1) == b"\x16"  # This begins a handshake.
        process.send_signal(signal.SIGINT)
        ending = finish(process)
    assert ending == INTERRUPTED, ending

    started = time.monotonic()
    expect_result(at("listed") + mute, 0, "registered with r0.\n")
    assert time.monotonic() - started < 5

    started = time.monotonic()
    expect_result(mute, 5, "  r0: time ran out\n", deadline="1s")
    assert 1 <= time.monotonic() - started < 5

# Far more handshakes at once than any shelter needs.
expect_result(at("unlisted") * 100, 4, "UNREGISTERED")

# These registries are due 320 calls at once, so the program runs short of open files.
#
# This check can meet a known limit in README.md, and fail with INCONCLUSIVE entries: retries can
# use up the deadline, or a good certificate can be reported as untrusted. That happened in 6 of
# 256 runs, most of them on a busy machine.
process = start_list(at("slowly_unlisted") * 40, list_of(60), deadline="30s", max_open_files=256)
code, stdout, stderr = finish(process, timeout=50)
total = "Total 60: 0 match, 0 provisional, 60 unregistered, 0 inconclusive, 0 bad.\n"
assert code == 0 and stdout.endswith(total), (stdout[-300:], stderr)
assert HOLD.read_text() == ""
