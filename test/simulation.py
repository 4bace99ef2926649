"""A simulated clock and network for examples/gateway.py. This isn't a script of its own.

The built server keeps the links and works out the stamps. What depends on its clocks is made up
here, so waiting costs nothing and a seed repeats its run.
"""
import contextlib
import heapq
import io
import itertools
import random
import socket
import sys
import time
from collections import namedtuple
from unittest import mock

from example_harness import EXAMPLE, Run
from harness import HOUR, SECOND

START = 1_800_000_000 * SECOND

with open(EXAMPLE) as source:
    PROGRAM = compile(source.read(), EXAMPLE, "exec")


class Clock:
    """Has the true time, and runs what else happens while the example waits."""

    def __init__(self):
        self.now = START
        self.boot = START - HOUR  # when the example's clock showed 0
        self.events, self.order = [], itertools.count()

    def at(self, instant, action):
        heapq.heappush(self.events, (instant, next(self.order), action))

    def wait(self, seconds, until=lambda: False):
        end = self.now + round(seconds * SECOND)
        assert end < START + HOUR, "the example never ends"
        while not until() and self.events and self.events[0][0] <= end:
            self.now, _, action = heapq.heappop(self.events)
            action()
        if not until():
            self.now = end


class SimulatedServer:
    """Tells the simulated time, and passes the rest on to the built server. It starts empty."""

    def __init__(self, built, clock):
        self.built, self.clock = built, clock
        self.forget_links()

        # A case replaces some of these.
        self.clock_error = lambda: 0
        self.is_synchronized = lambda: True
        self.hears_other_gateways = lambda: True

    def forget_links(self):
        for name in self.built.names():
            self.built.ask(f"unlink {name}")

    def answer(self, request):
        if request[0] in ("now", "stamp", "compare") and not self.is_synchronized():
            return ["unsynchronized", "silent=only"] if request == ["now"] else ["unsynchronized"]
        if request == ["now"]:
            told = self.clock.now + self.clock_error()
            return f"time {told - 100} {told + 100} used=only excluded= silent=".split()
        return self.built.ask(" ".join(request), 1200)

    def try_linking(self, name):
        """Links another gateway, whose clock shows the true time, if it can get a range."""
        kind, *words = self.answer(["now"])
        if kind == "time" and self.hears_other_gateways():
            self.built.ask(f"link {name} {self.clock.now} {self.clock.now} {words[0]} {words[1]}")


# A request of the example's, with the words after its ID. `reply` is empty if there was none.
Exchange = namedtuple("Exchange", "at request reply")


class Socket:
    """Stands in for the example's socket, and logs what goes through it."""

    def __init__(self, server, clock, rng):
        self.server, self.clock, self.rng = server, clock, rng
        self.inbox, self.timeout = [], None
        self.log, self.ids, self.replies = [], [], []

        # A case replaces some of these.
        self.is_lost = lambda: False
        self.loss_errno = None  # what the network reports of a lost request, if anything
        self.max_delay = 2000
        self.meddle = lambda request: None

    def connect(self, address):
        pass

    def settimeout(self, seconds):
        assert seconds > 0
        self.timeout = seconds

    def send(self, datagram):
        for error in [item for item in self.inbox if isinstance(item, OSError)]:
            self.inbox.remove(error)
            raise error  # A socket reports an error to its next call, whichever that is.

        request_id, *request = datagram.decode().split()
        self.meddle(request)
        reply = [] if self.is_lost() else self.server.answer(request)
        self.log.append(Exchange(self.clock.now, request, reply))
        self.ids.append(request_id)
        if reply:
            line = f"{request_id} {' '.join(reply)}\n".encode()
            assert len(line) <= 3 * len(datagram), "the request needs more padding"
            self.replies.append(line)
            self.deliver(line, after=self.rng.randrange(20, self.max_delay))
        elif self.loss_errno:
            self.deliver(OSError(self.loss_errno, "lost"), after=self.rng.choice([20, 600_000]))

    def deliver(self, item, after):
        self.clock.at(self.clock.now + after, lambda: self.inbox.append(item))

    def recv(self, size):
        self.clock.wait(self.timeout, until=lambda: self.inbox)
        if not self.inbox:
            raise socket.timeout
        item = self.inbox.pop(0)
        if isinstance(item, OSError):
            raise item
        return item[:size]


World = namedtuple("World", "rng clock server socket")


def new_world(built, seed):
    rng, clock = random.Random(seed), Clock()
    server = SimulatedServer(built, clock)
    return World(rng, clock, server, Socket(server, clock, rng))


def run_in(world):
    """Runs the example on the world's clock and socket."""
    clock = world.clock
    fakes = {
        "socket": mock.Mock(socket, socket=lambda *_: world.socket, timeout=socket.timeout),
        "time": mock.Mock(
            time,
            sleep=clock.wait,
            monotonic=lambda: (clock.now - clock.boot) / SECOND,
            monotonic_ns=lambda: (clock.now - clock.boot) * 1000,
        ),
    }
    began, status, stdout, stderr = clock.now, 0, io.StringIO(), io.StringIO()
    with (
        mock.patch.dict(sys.modules, fakes),
        mock.patch.object(sys, "argv", [EXAMPLE, "127.0.0.1", "9123"]),
        contextlib.redirect_stdout(stdout),
        contextlib.redirect_stderr(stderr),
    ):
        try:
            exec(PROGRAM, {"__name__": "__main__"})
        except SystemExit as end:
            if isinstance(end.code, str):
                print(end.code, file=sys.stderr)
            status = 1 if isinstance(end.code, str) else end.code or 0
    return Run(status, stdout.getvalue(), stderr.getvalue(), (clock.now - began) / SECOND)
