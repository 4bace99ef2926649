#!/usr/bin/env python3
"""A gateway that stamps three orders by its own clock. Run it as `gateway.py HOST PORT`."""
import contextlib
import secrets
import socket
import sys
import time

# The name has to be new whenever the clock restarts. Taking one for each run makes sure of that.
NAME = f"gateway-{secrets.token_hex(8)}"

# A name is old once its TIME is more than this many µs ago. That alone doesn't make it dead: after
# an outage, or while the server's clocks are ahead, every name looks old.
OLD_AFTER = 10 * 60 * 1_000_000

CONFLICT = """conflict: this gateway's links contradict each other.
Either a link was false, as when too many of the server's clocks are wrong, or this clock broke the
limit on drift. Stamps on either side of the conflict can be wrong too, with no warning. Report it:
nothing shows which links are false, so unlinking or a new name would only hide it."""

server = socket.socket(socket.AF_INET, socket.SOCK_DGRAM)
server.connect((sys.argv[1], int(sys.argv[2])))


class NoAnswer(SystemExit):
    """Ends the run, as sys.exit does."""


def read_clock():
    return time.monotonic_ns() // 1000


def ask(request, size=400, tries=10):
    """Returns the words that follow the reply's ID. Every request is safe to send again."""
    for _ in range(tries):
        request_id = secrets.token_hex(16)  # A count would repeat an earlier run's IDs.
        deadline = time.monotonic() + 0.5
        try:
            server.send(f"{request_id} {request}".ljust(size).encode())
            while (left := deadline - time.monotonic()) > 0:
                server.settimeout(left)
                reply_id, *words = server.recv(3 * size).decode().split()
                if reply_id == request_id:  # Anything else is a late reply to an earlier request.
                    return words
        except OSError:
            # That's a timeout, or a refusal, which comes at once while the server is down.
            time.sleep(max(deadline - time.monotonic(), 0))
    raise NoAnswer("the server doesn't answer")


def list_names():
    """Returns each kept name's TIME, the oldest first."""
    _, *entries = ask("names", 1200)  # 400 bytes would be too few for a long list.
    return {name: int(last) for name, last in (entry.split("=") for entry in entries)}


def find_dead_names(now):
    """Returns the old names that don't link while we watch for five seconds, the oldest first."""
    first = list_names()
    if not any(now - last > OLD_AFTER for last in first.values()):
        return []

    # Only the pauses count. While our requests go unanswered, others' links may be lost too.
    for _ in range(10):
        time.sleep(0.5)
        kind, *words = ask("now")
        if kind != "time":
            sys.exit("the server is unsynchronized, so live names can't be told from dead ones")
        now = min(now, int(words[0]))  # The clocks may have been ahead, and recovered.

    unchanged = [(name, last) for name, last in list_names().items() if first.get(name) == last]
    return [name for name, last in unchanged if now - last > OLD_AFTER]


def make_room(request, now):
    """Sends a link that got `full` until it's kept, and unlinks no more names than that takes."""
    dead = find_dead_names(now)
    while ask(request) == ["full"]:  # This comes first, as a place may have come free meanwhile.
        if not dead:
            sys.exit("the server has no room for another name, and no name is dead")
        name = dead.pop(0)
        print(f"unlinking the dead name {name}", file=sys.stderr)
        ask(f"unlink {name}")


def link():
    sent = read_clock()
    kind, *words = ask("now")
    received = read_clock()
    if kind != "time":
        return  # The server is unsynchronized. Other links may still reach these events.
    request = f"link {NAME} {sent} {received} {words[0]} {words[1]}"
    if ask(request) == ["full"]:
        make_room(request, now=int(words[0]))


def ask_about_orders(questions):
    """Returns the words of each answer, or ends the run unless every question gets a real one."""
    answers, retried = [], set()
    while len(answers) < len(questions):
        question = questions[len(answers)]
        words = ask(question)
        if "conflict" in words:
            sys.exit(CONFLICT)
        elif "unknown" in words:
            if question in retried:
                sys.exit("the orders have no stamp: the server says unknown, even after a new link")
            # The server has forgotten our links, as it does when it restarts. A new one gives other
            # stamps, so start over, or we might print an order for two stamps that overlap.
            retried.add(question)
            link()
            answers.clear()
        elif words[0] in ("stamped", "before", "after", "overlap"):
            answers.append(words)
        else:
            # After `unsynchronized`, a real gateway keeps the readings, and asks later.
            sys.exit(f"the server is {words[0]}")
    return answers


def stamp_orders():
    # A real gateway links all day, at least every two seconds, and stamps after the next link.
    link()
    orders = []
    for pause in [0, 0, 0.05]:
        time.sleep(pause)
        orders.append(read_clock())  # This is all that has to be done as an order arrives.
    link()

    questions = [f"stamp {NAME} {' '.join(map(str, orders))}"]
    questions += [f"compare {NAME} {orders[0]} {NAME} {other}" for other in orders[1:]]
    (_, *stamps), *comparisons = ask_about_orders(questions)
    for number, stamp in enumerate(stamps, 1):
        print(f"order {number}: {stamp}")
    for number, comparison in enumerate(comparisons, 2):
        print(f"order 1 against {number}:", *comparison)


# The server never forgets a name by itself, and has room for only 64.
try:
    stamp_orders()
except BaseException as failure:
    # A silent server mustn't hide what went wrong, or be waited for twice.
    with contextlib.suppress(NoAnswer):
        ask(f"unlink {NAME}", tries=1 if isinstance(failure, NoAnswer) else 10)
    raise
ask(f"unlink {NAME}")
