#!/usr/bin/env python3
"""Runs examples/gateway.py through drawn troubles, on a simulated clock and network.

The built server keeps the links and works out the stamps. What depends on its clocks is made up
here, so waiting costs nothing and a seed repeats its run.
"""
import contextlib
import errno
import heapq
import io
import itertools
import random
import socket
import sys
import time
from collections import namedtuple
from unittest import mock

from example_harness import EXAMPLE, Run, check_failed, check_succeeded
from harness import HOUR, SECOND, fresh_server, passes, times_in

START = 1_800_000_000 * SECOND
TEN_MINUTES = 600 * SECOND

with open(EXAMPLE) as source:
    PROGRAM = compile(source.read(), EXAMPLE, "exec")

# A request of the example's, with the words after its ID. `reply` is empty if there was none.
Exchange = namedtuple("Exchange", "at request reply")


class World:
    """Stands in for the example's socket and clock, and runs what else happens meanwhile."""

    def __init__(self, server, rng):
        self.server, self.rng = server, rng
        self.now = START
        self.boot = START - HOUR  # when the example's clock showed 0
        self.events, self.order = [], itertools.count()
        self.inbox, self.timeout = [], None
        self.log, self.ids, self.replies = [], [], []

        # A case replaces some of these.
        self.clock_error = lambda: 0
        self.is_synchronized = lambda: True
        self.is_lost = lambda: False
        self.loss_errno = None  # what the network reports of a lost request, if anything
        self.max_delay = 2000
        self.meddle = lambda request: None
        self.forget_links()

    def forget_links(self):
        for name in self.server.names():
            self.server.ask(f"unlink {name}")

    def at(self, instant, action):
        heapq.heappush(self.events, (instant, next(self.order), action))

    def wait(self, seconds, until=lambda: False):
        end = self.now + round(seconds * SECOND)
        assert end < START + HOUR, "the example never ends"
        while not until() and self.events and self.events[0][0] <= end:
            self.now, _, action = heapq.heappop(self.events)
            action()
        if not until():
            self.now = end

    def answer(self, request):
        if request[0] in ("now", "stamp", "compare") and not self.is_synchronized():
            return ["unsynchronized", "silent=only"] if request == ["now"] else ["unsynchronized"]
        if request == ["now"]:
            told = self.now + self.clock_error()
            return f"time {told - 100} {told + 100} used=only excluded= silent=".split()
        return self.server.ask(" ".join(request), 1200)

    def try_linking(self, name):
        """Links another gateway, whose clock shows the true time, if it can get a range."""
        kind, *words = self.answer(["now"])
        if kind == "time":
            self.server.ask(f"link {name} {self.now} {self.now} {words[0]} {words[1]}")

    def connect(self, address):
        pass

    def settimeout(self, seconds):
        assert seconds > 0
        self.timeout = seconds

    def send(self, datagram):
        for error in [item for item in self.inbox if isinstance(item, OSError)]:
            self.inbox.remove(error)
            raise error  # A socket reports an error to its next call, whichever that is.

        request_id, *request = datagram.decode().split()
        self.meddle(request)
        reply = [] if self.is_lost() else self.answer(request)
        self.log.append(Exchange(self.now, request, reply))
        self.ids.append(request_id)
        if reply:
            line = f"{request_id} {' '.join(reply)}\n".encode()
            assert len(line) <= 3 * len(datagram), "the request needs more padding"
            self.replies.append(line)
            self.deliver(line, after=self.rng.randrange(20, self.max_delay))
        elif self.loss_errno:
            self.deliver(OSError(self.loss_errno, "lost"), after=self.rng.choice([20, 600_000]))

    def deliver(self, item, after):
        self.at(self.now + after, lambda: self.inbox.append(item))

    def recv(self, size):
        self.wait(self.timeout, until=lambda: self.inbox)
        if not self.inbox:
            raise socket.timeout
        item = self.inbox.pop(0)
        if isinstance(item, OSError):
            raise item
        return item[:size]

    def run_example(self):
        stdout, stderr = io.StringIO(), io.StringIO()
        began, status = self.now, 0
        fakes = {
            "socket": mock.Mock(socket, socket=lambda *_: self, timeout=socket.timeout),
            "time": mock.Mock(
                time,
                sleep=self.wait,
                monotonic=lambda: (self.now - self.boot) / SECOND,
                monotonic_ns=lambda: (self.now - self.boot) * 1000,
            ),
        }
        with (
            mock.patch.dict(sys.modules, fakes),
            mock.patch.object(sys, "argv", [EXAMPLE, "127.0.0.1", "9123"]),
            contextlib.redirect_stdout(stdout),
            contextlib.redirect_stderr(stderr),
        ):
            try:
                exec(PROGRAM, {"__name__": "__main__"})
            except SystemExit as end:
                if isinstance(end.code, str):
                    print(end.code, file=sys.stderr)
                status = 1 if isinstance(end.code, str) else end.code or 0
        self.run = Run(status, stdout.getvalue(), stderr.getvalue(), (self.now - began) / SECOND)

    def asked(self, command):
        return [exchange for exchange in self.log if exchange.request[0] == command]

    def own_name(self):
        return self.asked("link")[0].request[1]

    def check_succeeded(self):
        check_succeeded(self.run, self.server, [e.request for e in self.log], self.boot)


def fill_with_gateways(world, is_cut_off):
    """Links 64 names, of any age. Returns those that go on as the routine asks of a live one."""
    rng = world.rng
    ages = rng.choice([[0], [0, 590, 601], [613], [0, 590, 601, 613, 3600, 86_400]])
    names = [f"{i:032}" for i in range(64)]  # the longest that names can be
    for name in names:
        last = START - rng.choice(ages) * SECOND - rng.randrange(3) * SECOND
        assert world.server.ask(f"link {name} {last} {last} {last} {last}") == ["linked"]

    def keep_linking(name, period):
        if not is_cut_off():
            world.try_linking(name)
        world.at(world.now + period, lambda: keep_linking(name, period))

    live = rng.sample(names, rng.choice([0, 8, 32, 61, 63, 64]))
    for name in live:
        period = rng.choice([2 * SECOND, rng.randrange(SECOND, 2 * SECOND)])
        world.at(START + rng.randrange(period), lambda n=name, p=period: keep_linking(n, p))
    return set(live)


def check_recovery(world):
    """Whatever makes names look old, it takes just the room that it needs, from dead ones."""
    rng, server = world.rng, world.server
    trouble = rng.choice("none ahead was-ahead outage blackout loss rivals leaver".split())
    begins = START + rng.randrange(SECOND // 100, 4 * SECOND)
    ends = begins + rng.randrange(SECOND, 4 * SECOND)

    def is_blackout():
        return trouble == "blackout" and begins <= world.now < ends

    def is_ahead():
        return trouble == "ahead" or trouble == "was-ahead" and world.now < begins

    live = fill_with_gateways(world, is_cut_off=is_blackout)
    dead = [name for name in server.names() if name not in live]
    world.is_lost = lambda: is_blackout() or trouble == "loss" and rng.random() < 0.2
    world.is_synchronized = lambda: not (trouble == "outage" and begins <= world.now < ends)
    world.clock_error = lambda: HOUR if is_ahead() else 0
    if trouble == "leaver" and dead:
        world.at(begins, lambda: server.ask(f"unlink {dead[-1]}"))

    def take_any_free_place(request):
        if trouble == "rivals" and request[0] == "link" and rng.random() < 0.7:
            world.try_linking(f"rival-{world.now}")

    world.meddle = take_any_free_place
    world.run_example()

    # First the harm, and then the routine's rule.
    unlinks = [e for e in world.asked("unlink") if e.request[1] != world.own_name() and e.reply]
    gone = [exchange.request[1] for exchange in unlinks]
    assert not live.intersection(gone), "a live gateway lost its links"
    assert all(name in world.run.stderr.split() for name in gone), "it unlinked a name in silence"
    heard = [exchange for exchange in world.log if exchange.reply]
    for unlink in unlinks:
        earlier = heard[: heard.index(unlink)]
        last = [e for e in earlier if e.request[0] in ("link", "unlink", "names")][-1]
        assert last.reply == ["full"], "it unlinked a name though it may have had room"

    first, *later = [exchange for exchange in world.asked("names") if exchange.reply]
    told = [int(exchange.reply[1]) for exchange in world.asked("now") if "time" in exchange.reply]
    if all(told[0] - at <= TEN_MINUTES for at in times_in(first.reply).values()):
        assert not gone and not later, "it watched, or unlinked, with no name old"
        return check_failed(world.run, "no room")
    if trouble == "outage":
        assert not gone, "it unlinked a name after an outage"
        return check_failed(world.run, "the server is unsynchronized")

    (second,) = later
    watch = [e.at for e in [first, *world.asked("now"), second] if first.at <= e.at <= second.at]
    assert second.at - first.at >= 5 * SECOND, "it didn't watch for five seconds"
    if trouble not in ("blackout", "loss"):
        assert all(b - a <= SECOND for a, b in zip(watch, watch[1:])), "it didn't keep asking now"
    old = {name: at for name, at in times_in(first.reply).items() if min(told) - at > TEN_MINUTES}
    unchanged = [name for name, at in times_in(second.reply).items() if old.get(name) == at]
    assert gone == unchanged[: len(gone)], "those aren't the oldest dead names"
    if not any(exchange.reply == ["linked"] for exchange in world.asked("link")):
        assert gone == unchanged, "it gave up with a dead name left"
        check_failed(world.run, "no room")
    elif "ahead" not in trouble:  # Otherwise its links are as wrong as the clock.
        world.check_succeeded()


def check_late_replies(world):
    """Late copies of any replies, to this run or to earlier ones, never make a stamp false."""
    rng = world.rng

    def deliver_copies(request):
        for reply in rng.sample(world.replies, rng.randint(0, len(world.replies))):
            world.deliver(reply, after=rng.choice([0, 0, 1000, SECOND]))

    world.meddle = deliver_copies
    world.is_lost = lambda: rng.random() < 0.1
    for _ in range(3):
        # After a reboot, the clock may show just what it did in the run before.
        world.boot, world.log = world.now - HOUR, []
        world.run_example()
        world.check_succeeded()
        world.wait(rng.choice([0, 1, 60]))
    assert len(set(world.ids)) == len(world.ids), "an ID was used twice"


def check_restart(world):
    """The server goes down before any one request. It's waited for, for about five seconds."""
    rng = world.rng
    last_answered = rng.randrange(8)
    downtime = rng.choice([rng.randrange(1, 7 * SECOND // 2), HOUR])
    world.loss_errno = rng.choice([None, errno.ECONNREFUSED, errno.EHOSTUNREACH])
    world.max_delay = rng.choice([2000, 100_000])
    went_down = []

    def go_down(request):
        if len(world.log) == last_answered:
            went_down.append(world.now)
            world.forget_links()

    world.meddle = go_down
    world.is_lost = lambda: went_down and world.now < went_down[0] + downtime
    world.run_example()
    if downtime < HOUR:
        return world.check_succeeded()
    check_failed(world.run, "the server doesn't answer")
    assert 4.5 <= (world.now - went_down[0]) / SECOND <= 6, "it didn't wait about five seconds"


def check_forgetting(world):
    """Links may be forgotten at any time. Each question gets one more try, after a new link."""
    rng = world.rng
    chance = rng.choice([0.1, 0.3, 0.6])
    world.max_delay = rng.choice([2000, 100_000])
    world.meddle = lambda request: rng.random() < chance and world.forget_links()
    world.run_example()

    unknown = [i for i, exchange in enumerate(world.log) if "unknown" in exchange.reply]
    questions = [world.log[i].request for i in unknown]
    if unknown and questions[-1] in questions[:-1]:
        check_failed(world.run, "orders have no stamp")
        del unknown[-1], questions[-1]
    else:
        world.check_succeeded()
    assert all(questions.count(question) == 1 for question in questions), "it tried too often"
    for i in unknown:
        assert [e.request[0] for e in world.log[i + 1 : i + 3]] == ["now", "link"], "it didn't link"


def check_refusals(world):
    """It exits with 0 only if every order got a range, and every comparison an answer."""
    rng, truly_answer = world.rng, world.answer
    refusals = ["unknown", "conflict", "unsynchronized", "invalid", "pad 400"]

    def answer(request):
        reply = truly_answer(request)
        if request[0] not in ("stamp", "compare") or rng.random() < 0.7:
            return reply
        if request[0] == "compare":
            return rng.choice(refusals).split()
        if rng.random() < 0.3:
            return rng.choice(refusals[2:]).split()
        return ["stamped", *(rng.choice([stamp, stamp, *refusals[:2]]) for stamp in reply[1:])]

    world.answer = answer
    world.run_example()

    assert world.own_name() not in world.server.names(), "its name is still kept"
    said = {word for exchange in world.log for word in exchange.reply}
    if "conflict" in said:
        check_failed(world.run, "conflict")
        assert "conflict" in world.log[-2].reply, "it tried to clear a conflict"
    elif refused := said & {"unsynchronized", "invalid", "pad"}:
        check_failed(world.run, refused.pop())
    elif "unknown" in world.log[-2].reply:
        check_failed(world.run, "orders have no stamp")
    else:
        world.check_succeeded()
    assert world.run.status == 0 or not world.run.stdout, "it printed answers, and then failed"


def holds_for_seeds(check, count, server):
    """Stops at the first seed that fails, and prints the end of its run."""
    for seed in range(count):
        world = World(server, random.Random(seed))
        if not passes(check, world, detail=f" for seed {seed}"):
            for at, request, reply in world.log[-30:]:
                print(f"  {at - START:>9} {' '.join(request)[:99]} -> {' '.join(reply)[:99]}")
            return False
    return True


# Each check, and how many seeds it gets.
CHECKS = {
    check_recovery: 300,
    check_late_replies: 100,
    check_restart: 300,
    check_forgetting: 300,
    check_refusals: 300,
}

with fresh_server() as built:
    results = [holds_for_seeds(check, count, built) for check, count in CHECKS.items()]
sys.exit(0 if all(results) else 1)
