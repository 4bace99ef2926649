#!/usr/bin/env python3
"""Runs examples/gateway.py against the built server, on real sockets and clocks."""
import sys
import threading
import time
from concurrent.futures import ThreadPoolExecutor

from example_harness import (
    Relay, check_failed, check_five_lines, check_succeeded, clock_offset, own_names, run_example,
)
from harness import HOUR, PORT, SECOND, fresh_server, passes, read_clock, true_time

CASES = []


def case(check):
    CASES.append(check)
    return check


def link_at(server, name, instant):
    """The other gateways' clocks show the true time."""
    assert server.ask(f"link {name} {instant} {instant} {instant} {instant}") == ["linked"]


def link_names(server, first, step):
    """Links n1 to n64, each `step` later than the last, and returns their TIMEs."""
    times = {f"n{i + 1}": first + i * step for i in range(64)}
    for name, instant in times.items():
        link_at(server, name, instant)
    return times


def link_old_names(server, age=HOUR):
    return link_names(server, true_time() - age + SECOND, step=SECOND)


def with_range(reply, change):
    """Returns the reply, with `change` applied to its two ends if it has a range."""
    request_id, kind, *words = reply.decode().split()
    if kind == "time":
        words[:2] = map(str, change(int(words[0]), int(words[1])))
    return " ".join([request_id, kind, *words]).encode()


@case
def one_place_is_enough():
    with fresh_server() as server, Relay(server) as relay:
        old = link_old_names(server)
        run = run_example(relay.port)
        check_succeeded(run, server, relay.requests)
        assert run.seconds >= 5 and old.keys() & run.stderr.split() == {"n1"}, run
        assert list(server.names().items()) == list(old.items())[1:]


@case
def eight_copies_take_eight_places_at_most():
    def run_copy(server):
        with Relay(server) as relay:
            check_succeeded(run_example(relay.port), server, relay.requests)

    with fresh_server() as server, ThreadPoolExecutor(8) as copies:
        old = link_old_names(server)
        list(copies.map(run_copy, [server] * 8))
        assert set(list(old.items())[8:]) <= server.names().items() <= old.items()


@case
def with_no_old_name_it_stops_at_once():
    with fresh_server() as server, Relay(server) as relay:
        recent = link_old_names(server, age=500 * SECOND)
        check_failed(run_example(relay.port), "no room")
        assert relay.count("names") == 1 and server.names() == recent


def run_among_live_names(server, dead):
    """Links 64 old names. All but `dead` link again once a second, from 2 s after `names`."""
    links = {name: [instant] for name, instant in link_old_names(server).items()}
    listed, ended = threading.Event(), threading.Event()

    def keep_linking():
        listed.wait(60)
        pause = 2
        while not ended.wait(pause):
            for name in links.keys() - dead:
                links[name].append(true_time())
                link_at(server, name, links[name][-1])
            pause = 1

    def meddle(relay, words):
        if words == ["names"]:
            listed.set()

    with Relay(server, meddle) as relay, ThreadPoolExecutor(1) as gateways:
        linking = gateways.submit(keep_linking)
        run = run_example(relay.port)
        ended.set()
        linking.result()
    return run, relay, links


def check_links_kept(server, links):
    """Just these names are kept, and each link still pins down its own reading."""
    assert server.names().keys() == links.keys(), server.names()
    for name, instants in links.items():
        for x in instants:
            assert server.ask(f"stamp {name} {x}") == ["stamped", f"{x - 2}..{x + 2}"]


@case
def old_names_that_are_alive_keep_their_links():
    with fresh_server() as server:
        run, _, links = run_among_live_names(server, dead=set())
        check_failed(run, "no room")
        check_links_kept(server, links)


@case
def only_the_oldest_dead_name_goes():
    with fresh_server() as server:
        run, relay, links = run_among_live_names(server, dead={"n7", "n9"})
        check_succeeded(run, server, relay.requests)
        del links["n7"]
        check_links_kept(server, links)


@case
def a_name_whose_time_changes_is_alive_even_if_it_is_still_old():
    def change_two_times(reply):
        if relay.requests[-1] == ["names"] and relay.count("names") == 1:
            assert server.ask("unlink n1") == ["unlinked"]
            assert server.ask("link n1 1 1 5 5") == ["linked"]
            link_at(server, "n2", old["n2"] + 1)
        return [reply]

    with fresh_server() as server, Relay(server) as relay:
        old = link_old_names(server)
        relay.deliver = change_two_times
        check_succeeded(run_example(relay.port), server, relay.requests)
        del old["n3"]
        assert server.names() == {**old, "n1": 5, "n2": old["n2"] + 1}


EARLIEST, LATEST = 1_800_000_000_000_000, 1_800_000_060_000_000


def with_fixed_range(reply):
    return [with_range(reply, lambda *_: (EARLIEST, LATEST))]


@case
def a_name_of_exactly_ten_minutes_is_not_old():
    with fresh_server() as server, Relay(server) as relay:
        times = link_names(server, 1_799_999_400_000_000, step=0)
        relay.deliver = with_fixed_range
        check_failed(run_example(relay.port), "no room")
        assert relay.count("names") == 1 and server.names() == times


@case
def a_name_of_ten_minutes_and_a_microsecond_is_old():
    with fresh_server() as server, Relay(server) as relay:
        times = link_names(server, 1_799_999_399_999_999, step=0)
        relay.deliver = with_fixed_range

        # The relay's range is true of a world in which the run begins at EARLIEST.
        offset = EARLIEST - read_clock()
        check_succeeded(run_example(relay.port), server, relay.requests, offset)
        del times["n1"]
        assert server.names() == times


@case
def a_server_that_is_never_synchronized_gets_no_link():
    with fresh_server([{"effect": "silent"}]) as server, Relay(server) as relay:
        run = run_example(relay.port)
        check_failed(run, "the server is unsynchronized")
        assert not run.stdout and relay.count("link") == 0, run


@case
def an_outage_during_the_watch_unlinks_nothing():
    with fresh_server([{"effect": "silent", "from_s": 3}], poll_ms=100, max_age_ms=500) as server:
        old = link_old_names(server)
        time.sleep(1)
        check_failed(run_example(server.port), "the server is unsynchronized")
        assert server.names() == old


@case
def another_runs_replies_dont_count():
    with fresh_server() as server, Relay(server) as relay:
        check_succeeded(run_example(relay.port), server, relay.requests)
        copies = relay.replies.copy()
        time.sleep(1)
        relay.requests.clear()
        relay.deliver = lambda reply: [*copies, reply]
        check_succeeded(run_example(relay.port), server, relay.requests)


@case
def with_nothing_listening_it_says_so():
    run = run_example(PORT)
    check_failed(run, "the server doesn't answer")
    assert 4.5 <= run.seconds <= 15, run.seconds


@case
def if_only_the_last_unlink_is_lost_it_prints_its_lines_and_fails():
    with fresh_server() as server, Relay(server) as relay:
        relay.is_lost = lambda words: words[0] == "unlink"
        run = run_example(relay.port)
        check_failed(run, "the server doesn't answer")
        check_five_lines(run, relay.requests, clock_offset())
        assert server.names().keys() == own_names(relay.requests)


@case
def the_server_may_start_a_second_late():
    with ThreadPoolExecutor(1) as background:
        running = background.submit(run_example, PORT + 1)
        time.sleep(1)
        with fresh_server() as server, Relay(server, port=PORT + 1) as relay:
            check_succeeded(running.result(), server, relay.requests)


def forgetting_before(command, times):
    def meddle(relay, words):
        if words[0] == command and relay.count(command) <= times:
            relay.server.ask(f"unlink {words[1]}")

    return meddle


@case
def forgotten_links_are_made_again():
    for command in ["stamp", "compare"]:
        with fresh_server() as server, Relay(server, forgetting_before(command, times=1)) as relay:
            check_succeeded(run_example(relay.port), server, relay.requests)


@case
def links_that_are_always_forgotten_leave_no_stamp():
    for command in ["stamp", "compare"]:
        with fresh_server() as server, Relay(server, forgetting_before(command, times=99)) as relay:
            check_failed(run_example(relay.port), "orders have no stamp")
            assert relay.count(command) == 2 and server.names() == {}, relay.requests


@case
def a_conflict_is_explained():
    def shift_second_time(reply):
        shift = 5 * SECOND if relay.count("now") == 2 else 0
        return [with_range(reply, lambda earliest, latest: (earliest + shift, latest + shift))]

    with fresh_server() as server, Relay(server) as relay:
        relay.deliver = shift_second_time
        run = run_example(relay.port)
        check_failed(run, "conflict")
        assert "a link was false" in run.stderr and relay.count("link") == 2, run


# The cases mostly wait, so they run side by side.
with ThreadPoolExecutor(len(CASES)) as pool:
    sys.exit(0 if all(list(pool.map(passes, CASES))) else 1)
