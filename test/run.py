#!/usr/bin/env python3
"""Runs the built server on real sockets and clocks, with the largest config and many callers."""
import random
import subprocess
import sys
import time
from concurrent.futures import ThreadPoolExecutor

from example_harness import Relay, check_succeeded, run_example
from harness import (
    HOUR, PORT, config_file, passes, read_clock, running_server, server_command, true_time,
    udp_socket,
)

# The right clocks use up all of their stated error. The liars agree with each other.
RIGHT = [f"right-{i:026}" for i in range(17)]
LIARS = [f"wrong-{i:026}" for i in range(15)]
CLOCKS = [
    {"name": name, "error_us": 20, "offset_us": 20 if i % 2 else -20}
    for i, name in enumerate(RIGHT)
] + [{"name": name, "error_us": 1, "offset_us": HOUR} for name in LIARS]
LARGEST = {
    "max_faulty": 15, "max_drift_ppm": 200, "poll_ms": 50, "max_age_ms": 60_000, "clocks": CLOCKS,
}


def check_wont_start(options, status, reason="", port=PORT):
    run = subprocess.run(server_command(port, *options), capture_output=True, text=True, timeout=30)
    assert run.returncode == status and reason in run.stderr and not run.stdout, run


def a_config_has_to_be_named():
    check_wont_start([], 2, "--config")


def a_config_has_to_exist():
    check_wont_start(["--config", "missing.json"], 2, "missing.json")


def half_of_the_clocks_cant_be_faulty():
    with config_file({**LARGEST, "max_faulty": 16}) as path:
        check_wont_start(["--config", path], 2, "less than half")


def a_misspelled_limit_doesnt_leave_the_default_in_force():
    with config_file({**LARGEST, "pol_ms": 10}) as path:
        check_wont_start(["--config", path], 2, "pol_ms")


def faults_that_add_up_to_more_than_64_bits_dont_end_the_server():
    years_back = [{"effect": {"jump_us": -31_536_000_000_000}}] * 300_000
    clocks = [{"name": "far", "error_us": 0, "faults": years_back}]
    config = {**LARGEST, "max_faulty": 0, "max_drift_ppm": 100_000, "clocks": clocks}
    with running_server(config, PORT) as server:
        assert server.ask("now") == ["unsynchronized", "silent=far"]


def its_port_is_refused_to_another(server):
    with config_file(LARGEST) as path:
        check_wont_start(["--config", path], 1, port=server.port)


def check_time(server):
    """Returns the width of a range, which has to be true, and to come from the right clocks."""
    before = true_time()
    kind, earliest, latest, *sources = server.ask("now")
    after = true_time()
    assert kind == "time" and int(earliest) <= after and before <= int(latest)
    assert sources == [f"used={','.join(RIGHT)}", f"excluded={','.join(LIARS)}", "silent="]
    return int(latest) - int(earliest)


def send_noise(server):
    rng = random.Random(1)
    with udp_socket() as stranger:
        for size in [0, 1200, 1201, 65_507] + [rng.randrange(100) for _ in range(2000)]:
            noise = rng.choice([b"", b"1 wait "])[:size] + rng.randbytes(size)[7:]
            stranger.sendto(noise, server.address)


def after_noise_many_callers_get_true_and_narrow_ranges(server):
    send_noise(server)
    with ThreadPoolExecutor(16) as callers:
        widths = sorted(callers.map(check_time, [server] * 10_000))
    assert widths[len(widths) // 2] < 1000, widths[len(widths) // 2]


def a_wait_is_long_enough(server):
    instant = true_time() + 20_000
    kind, micros = server.ask(f"wait {instant}")
    assert kind == "sleep"
    time.sleep(int(micros) / 1e6)
    assert true_time() > instant
    assert server.ask(f"passed {instant - 60_000_000}") == ["yes"]
    assert server.ask("passed 253402300799999999") == ["no"]
    assert int(server.ask("wait 253402300799999999")[1]) > 253402300799999999 - true_time()


def the_example_gets_true_stamps(server):
    with Relay(server) as relay:
        check_succeeded(run_example(relay.port), server, relay.requests)


def link(server, name):
    sent = read_clock()
    _, earliest, latest, *_ = server.ask("now")
    assert server.ask(f"link {name} {sent} {read_clock()} {earliest} {latest}") == ["linked"]


def check_pair(server, name):
    """Two events 100 µs apart get true stamps, however much later they're asked about."""
    link(server, name)
    before, first, after = true_time(), read_clock(), true_time()
    while (second := read_clock()) < first + 100:
        pass
    link(server, name)
    earliest, latest = map(int, server.ask(f"stamp {name} {first}")[1].split(".."))
    assert earliest <= after and before <= latest
    assert server.ask(f"compare {name} {first} {name} {second}") in (["before"], ["overlap"])


def many_gateways_get_true_stamps(server):
    names = [f"gateway-{number}" for number in range(16)]
    with ThreadPoolExecutor(16) as gateways:
        list(gateways.map(lambda name: check_pair(server, name), names * 125))
    for name in names:
        assert server.ask(f"unlink {name}") == ["unlinked"]


def every_name_can_be_full(server):
    names = [f"{i:032}" for i in range(64)]
    start = 253402300799000000
    for name in names:
        for n in range(start, start + 4096):
            assert server.ask(f"link {name} {n} {n} {n} {n}") == ["linked"]
    assert server.ask("link late 1 2 3 4") == ["full"]

    # This is the longest list that there can be.
    assert server.ask("names") == ["pad", "1200"]
    assert server.ask("names", 1200) == ["kept", *(f"{name}={start + 4095}" for name in names)]

    # All 4,096 links count for each of the 16 readings.
    readings = range(start + 4195, start + 4211)
    stamps = [f"{reading - 2}..{reading + 2}" for reading in readings]
    for name in names:
        assert server.ask(f"stamp {name} {' '.join(map(str, readings))}") == ["stamped", *stamps]
    assert server.ask(f"compare {names[0]} {start} {names[63]} {start + 5}") == ["before"]
    check_time(server)


STARTING = [
    a_config_has_to_be_named,
    a_config_has_to_exist,
    half_of_the_clocks_cant_be_faulty,
    a_misspelled_limit_doesnt_leave_the_default_in_force,
    faults_that_add_up_to_more_than_64_bits_dont_end_the_server,
]

# These share one server, in this order, so that each also shows that the last left it sound.
SERVING = [
    its_port_is_refused_to_another,
    after_noise_many_callers_get_true_and_narrow_ranges,
    a_wait_is_long_enough,
    the_example_gets_true_stamps,
    many_gateways_get_true_stamps,
    every_name_can_be_full,
]

results = [passes(check) for check in STARTING]
with running_server(LARGEST, PORT) as largest:
    results += [passes(check, largest) for check in SERVING]
sys.exit(0 if all(results) else 1)
