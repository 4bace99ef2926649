#!/usr/bin/env python3
"""A gateway that stamps three orders by its own clock. Run it as `gateway.py HOST PORT`.

It follows the routine in README.md, whose steps are numbered here as they are there. It speaks only
IPv4, and needs each reply within half a second.
"""
import secrets
import socket
import sys
import time

# A request is sent again each time that its reply is this late, until we give up on the server.
REPLY_SECONDS = 0.5
GIVE_UP_SECONDS = 5
TRIES = round(GIVE_UP_SECONDS / REPLY_SECONDS)

# A name is old once its TIME is more than this many µs ago. That alone doesn't make it dead: after
# an outage, or while the server's clocks are ahead, every name looks old. So we watch old names for
# a while, and pause this long before each `now`.
OLD_AFTER = 10 * 60 * 1_000_000
WATCH_SECONDS = 5
WATCH_PAUSE_SECONDS = 0.5

CONFLICT = """conflict: this gateway's links contradict each other.
Either a link was false, as when too many of the server's clocks are wrong, or this clock broke the
limit on drift. Stamps on either side of the conflict can be wrong too, with no warning. Report it:
nothing shows which links are false, so unlinking or a new name would only hide it."""

# Step 1: choose a name. It has to be new whenever the clock restarts, so each run takes its own.
NAME = f"gateway-{secrets.token_hex(8)}"

server = socket.socket(socket.AF_INET, socket.SOCK_DGRAM)


class NoAnswer(SystemExit):
    """Ends the run as sys.exit does, but tells `main` not to wait for the server again."""

    def __init__(self):
        super().__init__("the server doesn't answer")


class Unknown(Exception):
    """The server said `unknown` to this question, so it needs a new link."""

    def __init__(self, question):
        self.question = question


def main():
    server.connect((sys.argv[1], int(sys.argv[2])))
    unlink_tries = TRIES
    try:
        stamp_orders()
    except NoAnswer:
        unlink_tries = 1  # We've already waited for it once.
        raise
    finally:
        # Step 5: unlink, however the run ends. The server has room for only 64 names, and never
        # forgets one by itself. This can't raise NoAnswer, which would hide an earlier failure.
        reply = try_asking(f"unlink {NAME}", tries=unlink_tries)
    if reply is None:
        raise NoAnswer()


def stamp_orders():
    # Step 2: link. A real gateway goes on linking all day, at least every two seconds.
    link()

    # Step 3: read the clock at each event. That's all that has to be done as an order arrives.
    orders = []
    for pause in [0, 0, 0.05]:
        time.sleep(pause)
        orders.append(read_clock())

    # Step 4: ask for stamps and comparisons, after the next link.
    link()
    questions = [f"stamp {NAME} {' '.join(map(str, orders))}"]
    questions += [f"compare {NAME} {orders[0]} {NAME} {other}" for other in orders[1:]]
    (_, *stamps), *comparisons = ask_about_orders(questions)
    for number, stamp in enumerate(stamps, 1):
        print(f"order {number}: {stamp}")
    for number, comparison in enumerate(comparisons, 2):
        print(f"order 1 against {number}:", *comparison)


def read_clock():
    return time.monotonic_ns() // 1000


def link():
    sent = read_clock()
    kind, *words = ask("now")
    received = read_clock()
    if kind != "time":
        return  # The server is unsynchronized. Other links may still reach these events.
    request = f"link {NAME} {sent} {received} {words[0]} {words[1]}"
    if ask(request) == ["full"]:
        make_room(request, now=int(words[0]))


def ask_about_orders(questions):
    """Returns the words of each answer. Each question may get `unknown` once."""
    retried = set()
    while True:
        try:
            return [real_answer(question) for question in questions]
        except Unknown as unknown:
            if unknown.question in retried:
                sys.exit("the orders have no stamp: the server says unknown, even after a new link")
            retried.add(unknown.question)

        # The server has forgotten our links, as it does when it restarts. A new one gives other
        # stamps, so we ask everything again, or we might print an order for two that overlap.
        link()


def real_answer(question):
    """Returns the words of an answer that has all its ranges, or a comparison of two."""
    words = ask(question)
    if "conflict" in words:
        sys.exit(CONFLICT)  # Step 7: report a conflict.
    if "unknown" in words:
        raise Unknown(question)
    if words[0] not in ("stamped", "before", "after", "overlap"):
        # After `unsynchronized`, a real gateway keeps the readings, and asks later.
        sys.exit(f"the server is {words[0]}")
    return words


def make_room(request, now):
    """Step 6: sends a link that got `full` until it's kept, and unlinks as few names as it can."""
    dead = find_dead_names(now)
    while ask(request) == ["full"]:  # This comes first, as a place may have come free meanwhile.
        if not dead:
            sys.exit("the server has no room for another name, and no name is dead")
        name = dead.pop(0)
        print(f"unlinking the dead name {name}", file=sys.stderr)
        ask(f"unlink {name}")


def find_dead_names(now):
    """Returns the old names that don't link while we watch, the oldest first."""
    first = list_names()
    if not any(now - last > OLD_AFTER for last in first.values()):
        return []

    # Only the pauses count. While our requests go unanswered, others' links may be lost too.
    for _ in range(round(WATCH_SECONDS / WATCH_PAUSE_SECONDS)):
        time.sleep(WATCH_PAUSE_SECONDS)
        kind, *words = ask("now")
        if kind != "time":
            sys.exit("the server is unsynchronized, so live names can't be told from dead ones")
        now = min(now, int(words[0]))  # The clocks may have been ahead, and recovered.

    unchanged = [(name, last) for name, last in list_names().items() if first.get(name) == last]
    return [name for name, last in unchanged if now - last > OLD_AFTER]


def list_names():
    """Returns each kept name's TIME, the oldest first."""
    _, *entries = ask("names", size=1200)  # 400 bytes would be too few for a long list.
    return {name: int(last) for name, last in (entry.split("=") for entry in entries)}


def ask(request, size=400):
    """Returns the words that follow the reply's ID, or ends the run if no reply comes."""
    words = try_asking(request, size)
    if words is None:
        raise NoAnswer()
    return words


def try_asking(request, size=400, tries=TRIES):
    """Like `ask`, but returns None if no reply comes. Every request is safe to send again."""
    for _ in range(tries):
        request_id = secrets.token_hex(16)  # A count would repeat an earlier run's IDs.
        deadline = time.monotonic() + REPLY_SECONDS
        try:
            server.send(f"{request_id} {request}".ljust(size).encode())
            while (left := deadline - time.monotonic()) > 0:
                server.settimeout(left)
                reply_id, *words = server.recv(3 * size).decode().split()
                if reply_id == request_id:  # Anything else is a late reply to an earlier request.
                    return words
        except OSError:
            # That's a timeout, or a refusal, which comes at once while the server is down.
            time.sleep(max(deadline - time.monotonic(), 0))
    return None


if __name__ == "__main__":
    main()
