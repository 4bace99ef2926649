#!/usr/bin/env python3
"""Runs examples/gateway.py against the built server, on real sockets and clocks."""
import contextlib
import socket
import subprocess
import sys
import threading
import time
from concurrent.futures import ThreadPoolExecutor

from harness import (
    EXAMPLE, HOUR, PORT, SECOND, fresh_server, passes, printed_stamps, read_clock, true_time,
    udp_socket,
)

CASES = []


def case(check):
    CASES.append(check)
    return check


def clock_offset():
    """Returns how far the true time is ahead of the example's clock, to within 20 µs."""
    while True:
        before, reading, after = true_time(), read_clock(), true_time()
        if after - before < 20:
            return before - reading


class Relay:
    """Passes requests on to a server. `meddle` sees each one's words before the server does."""

    def __init__(self, server, meddle=lambda relay, words: None, port=0):
        self.server, self.meddle = server, meddle
        self.requests = []  # the words of each, after its ID
        self.replies = []
        self.deliver = lambda reply: [reply]  # what the caller gets in place of each reply
        self.socket = udp_socket()
        self.socket.bind(("127.0.0.1", port))
        self.socket.settimeout(0.05)
        self.port = self.socket.getsockname()[1]
        self.is_open = True
        self.thread = threading.Thread(target=self.serve)

    def __enter__(self):
        self.thread.start()
        return self

    def __exit__(self, *_):
        self.is_open = False
        self.thread.join()
        self.socket.close()

    def serve(self):
        while self.is_open:
            with contextlib.suppress(socket.timeout):
                datagram, sender = self.socket.recvfrom(65_536)
                self.requests.append(datagram.decode().split()[1:])
                self.meddle(self, self.requests[-1])
                self.replies.append(self.server.exchange(datagram))
                for reply in self.deliver(self.replies[-1]):
                    self.socket.sendto(reply, sender)

    def count(self, command):
        return sum(words[0] == command for words in self.requests)


def run_example(port):
    began = time.monotonic()
    command = [sys.executable, EXAMPLE, "127.0.0.1", str(port)]
    run = subprocess.run(command, capture_output=True, text=True, timeout=60)
    run.seconds = time.monotonic() - began
    return run


def check_succeeded(run, relay):
    """Each stamp has its order's true time, and the example's name is gone."""
    assert run.returncode == 0, run
    stamps, offset = printed_stamps(run.stdout), clock_offset()
    asked = [words[1:] for words in relay.requests if words[0] == "stamp"]
    names = [
        name
        for name, *readings in asked
        if all(first <= int(x) + offset <= last for x, (first, last) in zip(readings, stamps))
    ]
    assert names, f"these aren't the orders' true times: {run}"
    assert not set(names) & set(relay.server.names()), run


def check_failed(run, reason):
    assert run.returncode == 1 and reason in run.stderr and "Traceback" not in run.stderr, run


def link_at(server, name, instant):
    """The other gateways' clocks show the true time."""
    assert server.ask(f"link {name} {instant} {instant} {instant} {instant}") == ["linked"]


def link_old_names(server, age=HOUR):
    start = true_time() - age
    times = {f"n{i}": start + i * SECOND for i in range(1, 65)}
    for name, instant in times.items():
        link_at(server, name, instant)
    return times


@case
def one_place_is_enough():
    with fresh_server() as server, Relay(server) as relay:
        old = link_old_names(server)
        run = run_example(relay.port)
        check_succeeded(run, relay)
        assert run.seconds >= 5 and old.keys() & run.stderr.split() == {"n1"}, run
        assert list(server.names().items()) == list(old.items())[1:]


@case
def eight_copies_take_eight_places_at_most():
    with fresh_server() as server, Relay(server) as relay, ThreadPoolExecutor(8) as copies:
        old = link_old_names(server)
        for run in list(copies.map(run_example, [relay.port] * 8)):
            check_succeeded(run, relay)
        assert set(list(old.items())[8:]) <= server.names().items() <= old.items()


@case
def with_no_old_name_it_stops_at_once():
    with fresh_server() as server, Relay(server) as relay:
        recent = link_old_names(server, age=500 * SECOND)
        check_failed(run_example(relay.port), "no room")
        assert relay.count("names") == 1 and server.names() == recent


def run_among_live_names(server, dead):
    """Links 64 old names. All but `dead` link again once a second, from 2 s after `names`."""
    links = {name: [instant] for name, instant in link_old_names(server).items()}
    listed, ended = threading.Event(), threading.Event()

    def keep_linking():
        listed.wait(60)
        pause = 2
        while not ended.wait(pause):
            for name in links.keys() - dead:
                links[name].append(true_time())
                link_at(server, name, links[name][-1])
            pause = 1

    def meddle(relay, words):
        if words == ["names"]:
            listed.set()

    with Relay(server, meddle) as relay, ThreadPoolExecutor(1) as gateways:
        linking = gateways.submit(keep_linking)
        run = run_example(relay.port)
        ended.set()
        linking.result()
    return run, relay, links


def check_links_kept(server, links):
    """Just these names are kept, and each link still pins down its own reading."""
    assert server.names().keys() == links.keys(), server.names()
    for name, instants in links.items():
        for x in instants:
            assert server.ask(f"stamp {name} {x}") == ["stamped", f"{x - 2}..{x + 2}"]


@case
def old_names_that_are_alive_keep_their_links():
    with fresh_server() as server:
        run, _, links = run_among_live_names(server, dead=set())
        check_failed(run, "no room")
        check_links_kept(server, links)


@case
def only_the_oldest_dead_name_goes():
    with fresh_server() as server:
        run, relay, links = run_among_live_names(server, dead={"n7", "n9"})
        check_succeeded(run, relay)
        del links["n7"]
        check_links_kept(server, links)


@case
def an_outage_during_the_watch_unlinks_nothing():
    with fresh_server([{"effect": "silent", "from_s": 3}], poll_ms=100, max_age_ms=500) as server:
        old = link_old_names(server)
        time.sleep(1)
        check_failed(run_example(server.port), "the server is unsynchronized")
        assert server.names() == old


@case
def another_runs_replies_dont_count():
    with fresh_server() as server, Relay(server) as relay:
        check_succeeded(run_example(relay.port), relay)
        copies = relay.replies.copy()
        time.sleep(1)
        relay.requests.clear()
        relay.deliver = lambda reply: [*copies, reply]
        check_succeeded(run_example(relay.port), relay)


@case
def with_nothing_listening_it_says_so():
    run = run_example(PORT)
    check_failed(run, "the server doesn't answer")
    assert 4.5 <= run.seconds <= 15, run.seconds


@case
def the_server_may_start_a_second_late():
    with ThreadPoolExecutor(1) as background:
        running = background.submit(run_example, PORT + 1)
        time.sleep(1)
        with fresh_server() as server, Relay(server, port=PORT + 1) as relay:
            check_succeeded(running.result(), relay)


def forgetting_before(command, times):
    def meddle(relay, words):
        if words[0] == command and relay.count(command) <= times:
            relay.server.ask(f"unlink {words[1]}")

    return meddle


@case
def forgotten_links_are_made_again():
    for command in ["stamp", "compare"]:
        with fresh_server() as server, Relay(server, forgetting_before(command, times=1)) as relay:
            check_succeeded(run_example(relay.port), relay)


@case
def links_that_are_always_forgotten_leave_no_stamp():
    for command in ["stamp", "compare"]:
        with fresh_server() as server, Relay(server, forgetting_before(command, times=99)) as relay:
            check_failed(run_example(relay.port), "orders have no stamp")
            assert relay.count(command) == 2 and server.names() == {}, relay.requests


@case
def a_conflict_is_explained():
    def shift_second_time(reply):
        request_id, kind, *words = reply.decode().split()
        if kind == "time" and relay.count("now") == 2:
            words[:2] = [str(int(end) + 5 * SECOND) for end in words[:2]]
        return [" ".join([request_id, kind, *words]).encode()]

    with fresh_server() as server, Relay(server) as relay:
        relay.deliver = shift_second_time
        run = run_example(relay.port)
        check_failed(run, "conflict")
        assert "a link was false" in run.stderr and relay.count("link") == 2, run


# The cases mostly wait, so they run side by side.
with ThreadPoolExecutor(len(CASES)) as pool:
    sys.exit(0 if all(list(pool.map(passes, CASES))) else 1)
