#!/usr/bin/env python3
"""A gateway that stamps three orders by its own clock. Run it as `gateway.py HOST PORT`."""
import itertools
import secrets
import socket
import sys
import time

# The name has to be new whenever the clock restarts. Taking one for each run makes sure of that.
NAME = f"gateway-{secrets.token_hex(8)}"

# A name that hasn't linked for this many µs is taken for dead. Live gateways can't link during an
# outage, so this has to be longer than any outage that they sit out.
DEAD_AFTER = 10 * 60 * 1_000_000

server = socket.socket(socket.AF_INET, socket.SOCK_DGRAM)
server.connect((sys.argv[1], int(sys.argv[2])))
server.settimeout(0.5)
ids = itertools.count()


def read_clock():
    return time.monotonic_ns() // 1000


def ask(request, size=400):
    """Returns the words that follow the reply's ID. Every request is safe to send again."""
    for _ in range(10):
        request_id = str(next(ids))
        server.send(f"{request_id} {request}".ljust(size).encode())
        try:
            while True:
                reply_id, *words = server.recv(3 * size).decode().split()
                if reply_id == request_id:  # Anything else is a late reply to an earlier request.
                    return words
        except socket.timeout:
            continue
    sys.exit("the server doesn't answer")


def unlink_dead_names(now):
    _, *entries = ask("names", 1200)  # 400 bytes would be too few for a long list.
    for entry in entries:
        name, last_linked = entry.split("=")
        if now - int(last_linked) > DEAD_AFTER:
            ask(f"unlink {name}")


def link():
    sent = read_clock()
    kind, *words = ask("now")
    received = read_clock()
    if kind != "time":
        return  # The server is unsynchronized. Other links may still reach these events.
    request = f"link {NAME} {sent} {received} {words[0]} {words[1]}"
    if ask(request) == ["full"]:
        unlink_dead_names(now=int(words[0]))
        if ask(request) == ["full"]:
            sys.exit("the server has no room for another name, and no name is dead")


try:
    # A real gateway links all day, say once a second, and stamps each event after the next link.
    link()
    orders = []
    for pause in [0, 0, 0.05]:
        time.sleep(pause)
        orders.append(read_clock())  # This is all that has to be done as an order arrives.
    link()

    kind, *stamps = ask(f"stamp {NAME} {' '.join(map(str, orders))}")
    if kind != "stamped":
        sys.exit(f"the server is {kind}")  # A real gateway keeps the readings, and asks later.
    for number, stamp in enumerate(stamps, 1):
        print(f"order {number}: {stamp}")
    for number, other in enumerate(orders[1:], 2):
        print(f"order 1 against {number}:", *ask(f"compare {NAME} {orders[0]} {NAME} {other}"))
finally:
    ask(f"unlink {NAME}")  # The server never forgets a name by itself, and has room for only 64.
