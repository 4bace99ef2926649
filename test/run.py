#!/usr/bin/env python3
"""Runs the built server on real sockets and clocks, with the largest config and many callers."""
import json
import os
import random
import socket
import subprocess
import sys
import time
from concurrent.futures import ThreadPoolExecutor

ADDRESS = ("127.0.0.1", int(os.environ["PORT"]))
COMMAND = [os.environ["PROGRAM"], "--listen", "%s:%d" % ADDRESS, "--config", "clocks.json"]
EXAMPLE = os.path.join(os.path.dirname(__file__), "..", "examples", "gateway.py")

# The right clocks use up all of their stated error. The liars agree with each other.
RIGHT = [f"right-{i:026}" for i in range(17)]
LIARS = [f"wrong-{i:026}" for i in range(15)]
CLOCKS = [
    {"name": name, "error_us": 20, "offset_us": 20 if i % 2 else -20}
    for i, name in enumerate(RIGHT)
] + [{"name": name, "error_us": 1, "offset_us": 3_600_000_000} for name in LIARS]


def write_config(max_faulty, clocks=CLOCKS, **more):
    with open("clocks.json", "w") as file:
        limits = {"max_faulty": max_faulty, "max_drift_ppm": 200, **more}
        json.dump({**limits, "poll_ms": 50, "max_age_ms": 60_000, "clocks": clocks}, file)


def true_time():
    return time.time_ns() // 1000


def ask(request, size=400):
    """Returns the reply's words after its ID. A lost datagram is sent again."""
    with socket.socket(socket.AF_INET, socket.SOCK_DGRAM) as client:
        client.settimeout(1)
        client.connect(ADDRESS)
        for _ in range(10):
            client.send(f"{'i' * 32} {request}".ljust(size).encode())
            try:
                reply = client.recv(65_536)
            except socket.timeout:
                continue
            assert len(reply) <= 3 * size and reply.startswith(b"i" * 32), reply
            return reply.decode().split()[1:]
    raise AssertionError(f"no reply to {request}")


def check_time(_):
    before = true_time()
    kind, earliest, latest, *sources = ask("now")
    after = true_time()
    assert kind == "time" and int(earliest) <= after and before <= int(latest)
    assert sources == [f"used={','.join(RIGHT)}", f"excluded={','.join(LIARS)}", "silent="]
    return int(latest) - int(earliest)


def check_waiting():
    instant = true_time() + 20_000
    kind, micros = ask(f"wait {instant}")
    assert kind == "sleep"
    time.sleep(int(micros) / 1e6)
    assert true_time() > instant
    assert ask(f"passed {instant - 60_000_000}") == ["yes"]
    assert ask("passed 253402300799999999") == ["no"]
    assert int(ask("wait 253402300799999999")[1]) > 253402300799999999 - true_time()


def own_clock():
    return time.monotonic_ns() // 1000


def link(name):
    sent = own_clock()
    _, earliest, latest, *_ = ask("now")
    assert ask(f"link {name} {sent} {own_clock()} {earliest} {latest}") == ["linked"]


def check_pair(number):
    """Two events 100 µs apart get true stamps, however much later they're asked about."""
    name = f"gateway-{number % 16}"
    link(name)
    before, first, after = true_time(), own_clock(), true_time()
    while (second := own_clock()) < first + 100:
        pass
    link(name)
    earliest, latest = map(int, ask(f"stamp {name} {first}")[1].split(".."))
    assert earliest <= after and before <= latest
    assert ask(f"compare {name} {first} {name} {second}") in (["before"], ["overlap"])


def check_every_name_full():
    names = [f"{i:032}" for i in range(64)]
    start = 253402300799000000
    for name in names:
        for n in range(start, start + 4096):
            assert ask(f"link {name} {n} {n} {n} {n}") == ["linked"]
    assert ask("link late 1 2 3 4") == ["full"]

    # This is the longest list that there can be.
    assert ask("names") == ["pad", "1200"]
    assert ask("names", 1200) == ["kept", *(f"{name}={start + 4095}" for name in names)]

    # All 4,096 links count for each of the 16 readings.
    readings = range(start + 4195, start + 4211)
    stamps = [f"{reading - 2}..{reading + 2}" for reading in readings]
    for name in names:
        assert ask(f"stamp {name} {' '.join(map(str, readings))}") == ["stamped", *stamps]
    assert ask(f"compare {names[0]} {start} {names[63]} {start + 5}") == ["before"]
    check_time(None)


def check_example():
    before = true_time()
    command = [sys.executable, EXAMPLE, *map(str, ADDRESS)]
    lines = subprocess.check_output(command, text=True, timeout=60).splitlines()
    after = true_time()
    for line in lines[:3]:
        earliest, latest = map(int, line.split()[2].split(".."))
        assert earliest <= after and before <= latest, lines
    assert len(lines) == 5 and not any(line.endswith("after") for line in lines), lines


def send_noise():
    rng = random.Random(1)
    with socket.socket(socket.AF_INET, socket.SOCK_DGRAM) as stranger:
        for size in [0, 1200, 1201, 65_507] + [rng.randrange(100) for _ in range(2000)]:
            stranger.sendto(rng.choice([b"", b"1 wait "])[:size] + rng.randbytes(size)[7:], ADDRESS)


write_config(max_faulty=16)
refused = subprocess.run(COMMAND, capture_output=True, text=True, timeout=30)
assert refused.returncode == 2 and "less than half" in refused.stderr, refused

# A misspelled limit mustn't quietly leave the default in force.
write_config(max_faulty=15, pol_ms=10)
refused = subprocess.run(COMMAND, capture_output=True, text=True, timeout=30)
assert refused.returncode == 2 and "pol_ms" in refused.stderr, refused

write_config(max_faulty=15)
server = subprocess.Popen(COMMAND, stdout=subprocess.PIPE, text=True)
try:
    assert server.stdout.readline() == "listening on %s:%d\n" % ADDRESS
    assert subprocess.run(COMMAND, capture_output=True, timeout=30).returncode == 1  # port in use
    send_noise()
    with ThreadPoolExecutor(16) as callers:
        widths = sorted(callers.map(check_time, range(10_000)))
    assert widths[len(widths) // 2] < 1000, widths[len(widths) // 2]
    check_waiting()
    check_example()
    with ThreadPoolExecutor(16) as gateways:
        list(gateways.map(check_pair, range(2000)))
    for number in range(16):
        assert ask(f"unlink gateway-{number}") == ["unlinked"]
    check_every_name_full()
    server.terminate()
    assert server.wait(timeout=10) == 0
finally:
    server.kill()

# Faults add up, here to more microseconds than 64 bits hold. That mustn't end the server.
years_back = [{"effect": {"jump_us": -31_536_000_000_000}}] * 300_000
write_config(0, [{"name": "far", "error_us": 0, "faults": years_back}], max_drift_ppm=100_000)
server = subprocess.Popen(COMMAND, stdout=subprocess.PIPE, text=True)
try:
    assert server.stdout.readline() == "listening on %s:%d\n" % ADDRESS
    assert ask("now") == ["unsynchronized", "silent=far"]
    server.terminate()
    assert server.wait(timeout=10) == 0
finally:
    server.kill()
