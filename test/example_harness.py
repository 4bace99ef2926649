"""Runs examples/gateway.py, and judges its runs. This isn't a script of its own."""
import contextlib
import os
import socket
import subprocess
import sys
import threading
import time
from collections import namedtuple

from harness import read_clock, true_time, udp_socket

EXAMPLE = os.path.join(os.path.dirname(__file__), "..", "examples", "gateway.py")

# How a run of the example ended, whether on real sockets or simulated ones.
Run = namedtuple("Run", "status stdout stderr seconds")


def run_example(port):
    began = time.monotonic()
    command = [sys.executable, EXAMPLE, "127.0.0.1", str(port)]
    run = subprocess.run(command, capture_output=True, text=True, timeout=60)
    return Run(run.returncode, run.stdout, run.stderr, time.monotonic() - began)


class Relay:
    """Passes requests on to a server. `meddle` sees each one's words before the server does."""

    def __init__(self, server, meddle=lambda relay, words: None, port=0):
        self.server, self.meddle = server, meddle
        self.requests = []  # the words of each, after its ID
        self.replies = []
        self.is_lost = lambda words: False  # whether a request never reaches the server
        self.deliver = lambda reply: [reply]  # what the caller gets in place of each reply
        self.socket = udp_socket()
        self.socket.bind(("127.0.0.1", port))
        self.socket.settimeout(0.05)
        self.port = self.socket.getsockname()[1]
        self.is_open = True
        self.thread = threading.Thread(target=self.serve)

    def __enter__(self):
        self.thread.start()
        return self

    def __exit__(self, *_):
        self.is_open = False
        self.thread.join()
        self.socket.close()

    def serve(self):
        while self.is_open:
            with contextlib.suppress(socket.timeout):
                datagram, sender = self.socket.recvfrom(65_536)
                self.requests.append(datagram.decode().split()[1:])
                self.meddle(self, self.requests[-1])
                if self.is_lost(self.requests[-1]):
                    continue
                self.replies.append(self.server.exchange(datagram))
                for reply in self.deliver(self.replies[-1]):
                    self.socket.sendto(reply, sender)

    def count(self, command):
        return sum(words[0] == command for words in self.requests)


def clock_offset():
    """Returns how far the true time is ahead of the example's clock, to within 20 µs."""
    while True:
        before, reading, after = true_time(), read_clock(), true_time()
        if after - before < 20:
            return before - reading


def check_five_lines(run, requests, offset):
    """Each stamp has its order's true time, and each comparison agrees with the stamps.

    `requests` has the words of each that this run sent, and `offset` is how far the true time is
    ahead of its clock.
    """
    labels, answers = zip(*(line.split(": ") for line in run.stdout.splitlines()))
    assert labels == ("order 1", "order 2", "order 3", "order 1 against 2", "order 1 against 3")
    stamps = [tuple(map(int, stamp.split(".."))) for stamp in answers[:3]]

    _, _, *readings = [words for words in requests if words[0] == "stamp"][-1]
    for reading, (earliest, latest) in zip(readings, stamps, strict=True):
        assert earliest <= int(reading) + offset <= latest, f"a stamp is false: {run}"

    (_, first_latest), *others = stamps
    for (earliest, _), answer in zip(others, answers[3:]):
        expected = "before" if first_latest < earliest else "overlap"
        assert answer == expected, f"its lines disagree: {run}"


def own_names(requests):
    return {words[1] for words in requests if words[0] in ("link", "stamp")}


def check_succeeded(run, server, requests, offset=None):
    """Its five lines are right, and its name is gone. By default, it ran on the real clock."""
    assert run.status == 0, f"it should have succeeded: {run}"
    check_five_lines(run, requests, clock_offset() if offset is None else offset)
    assert not own_names(requests) & server.names().keys(), "its name is still kept"


def check_failed(run, reason):
    assert run.status == 1 and reason in run.stderr, f"it should have said {reason!r}: {run}"
    assert "Traceback" not in run.stderr, run
