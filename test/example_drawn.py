#!/usr/bin/env python3
"""Runs examples/gateway.py through drawn troubles, on the clock and network of simulation.py."""
import errno
import sys
from functools import partial

from example_harness import check_failed, check_succeeded
from harness import HOUR, SECOND, fresh_server, passes, times_in
from simulation import START, new_world, run_in

TEN_MINUTES = 600 * SECOND


def asked(world, command):
    return [exchange for exchange in world.socket.log if exchange.request[0] == command]


def own_name(world):
    return asked(world, "link")[0].request[1]


def check_succeeded_in(world, run):
    requests = [exchange.request for exchange in world.socket.log]
    check_succeeded(run, world.server.built, requests, offset=world.clock.boot)


def fill_with_gateways(world):
    """Links 64 names, of any age. Returns those that go on as the routine asks of a live one."""
    rng = world.rng
    ages = rng.choice([[0], [0, 590, 601], [613], [0, 590, 601, 613, 3600, 86_400]])
    names = [f"{i:032}" for i in range(64)]  # the longest that names can be
    for name in names:
        last = START - rng.choice(ages) * SECOND - rng.randrange(3) * SECOND
        assert world.server.built.ask(f"link {name} {last} {last} {last} {last}") == ["linked"]

    def keep_linking(name, period):
        world.server.try_linking(name)
        world.clock.at(world.clock.now + period, partial(keep_linking, name, period))

    live = rng.sample(names, rng.choice([0, 8, 32, 61, 63, 64]))
    for name in live:
        period = rng.choice([2 * SECOND, rng.randrange(SECOND, 2 * SECOND)])
        world.clock.at(START + rng.randrange(period), partial(keep_linking, name, period))
    return set(live)


def check_recovery(world):
    """Whatever makes names look old, it takes just the room that it needs, from dead ones."""
    rng, server = world.rng, world.server.built
    trouble = rng.choice("none ahead was-ahead outage blackout loss rivals leaver".split())
    begins = START + rng.randrange(SECOND // 100, 4 * SECOND)
    ends = begins + rng.randrange(SECOND, 4 * SECOND)

    def is_blackout():
        return trouble == "blackout" and begins <= world.clock.now < ends

    def is_ahead():
        return trouble == "ahead" or trouble == "was-ahead" and world.clock.now < begins

    live = fill_with_gateways(world)
    world.server.hears_other_gateways = lambda: not is_blackout()
    dead = [name for name in server.names() if name not in live]
    world.socket.is_lost = lambda: is_blackout() or trouble == "loss" and rng.random() < 0.2
    world.server.is_synchronized = lambda: not (trouble == "outage" and begins <= world.clock.now < ends)
    world.server.clock_error = lambda: HOUR if is_ahead() else 0
    if trouble == "leaver" and dead:
        world.clock.at(begins, lambda: server.ask(f"unlink {dead[-1]}"))

    def take_any_free_place(request):
        if trouble == "rivals" and request[0] == "link" and rng.random() < 0.7:
            world.server.try_linking(f"rival-{world.clock.now}")

    world.socket.meddle = take_any_free_place
    run = run_in(world)

    # First the harm, and then the routine's rule.
    unlinks = [e for e in asked(world, "unlink") if e.request[1] != own_name(world) and e.reply]
    gone = [exchange.request[1] for exchange in unlinks]
    assert not live.intersection(gone), "a live gateway lost its links"
    assert all(name in run.stderr.split() for name in gone), "it unlinked a name in silence"
    heard = [exchange for exchange in world.socket.log if exchange.reply]
    for unlink in unlinks:
        earlier = heard[: heard.index(unlink)]
        last = [e for e in earlier if e.request[0] in ("link", "unlink", "names")][-1]
        assert last.reply == ["full"], "it unlinked a name though it may have had room"

    first, *later = [exchange for exchange in asked(world, "names") if exchange.reply]
    told = [int(exchange.reply[1]) for exchange in asked(world, "now") if "time" in exchange.reply]
    if all(told[0] - at <= TEN_MINUTES for at in times_in(first.reply).values()):
        assert not gone and not later, "it watched, or unlinked, with no name old"
        return check_failed(run, "no room")
    if trouble == "outage":
        assert not gone, "it unlinked a name after an outage"
        return check_failed(run, "the server is unsynchronized")

    (second,) = later
    watch = [e.at for e in [first, *asked(world, "now"), second] if first.at <= e.at <= second.at]
    assert second.at - first.at >= 5 * SECOND, "it didn't watch for five seconds"
    if trouble not in ("blackout", "loss"):
        assert all(b - a <= SECOND for a, b in zip(watch, watch[1:])), "it didn't keep asking now"
    old = {name: at for name, at in times_in(first.reply).items() if min(told) - at > TEN_MINUTES}
    unchanged = [name for name, at in times_in(second.reply).items() if old.get(name) == at]
    assert gone == unchanged[: len(gone)], "those aren't the oldest dead names"
    if not any(exchange.reply == ["linked"] for exchange in asked(world, "link")):
        assert gone == unchanged, "it gave up with a dead name left"
        check_failed(run, "no room")
    elif "ahead" not in trouble:  # Otherwise its links are as wrong as the clock.
        check_succeeded_in(world, run)


def check_late_replies(world):
    """Late copies of any replies, to this run or to earlier ones, never make a stamp false."""
    rng = world.rng

    def deliver_copies(request):
        for reply in rng.sample(world.socket.replies, rng.randint(0, len(world.socket.replies))):
            world.socket.deliver(reply, after=rng.choice([0, 0, 1000, SECOND]))

    world.socket.meddle = deliver_copies
    world.socket.is_lost = lambda: rng.random() < 0.1
    for _ in range(3):
        # After a reboot, the clock may show just what it did in the run before.
        world.clock.boot, world.socket.log = world.clock.now - HOUR, []
        run = run_in(world)
        check_succeeded_in(world, run)
        world.clock.wait(rng.choice([0, 1, 60]))
    assert len(set(world.socket.ids)) == len(world.socket.ids), "an ID was used twice"


def check_restart(world):
    """The server goes down before any one request. It's waited for, for about five seconds."""
    rng = world.rng
    last_answered = rng.randrange(8)
    downtime = rng.choice([rng.randrange(1, 7 * SECOND // 2), HOUR])
    world.socket.loss_errno = rng.choice([None, errno.ECONNREFUSED, errno.EHOSTUNREACH])
    world.socket.max_delay = rng.choice([2000, 100_000])
    went_down = []

    def go_down(request):
        if len(world.socket.log) == last_answered:
            went_down.append(world.clock.now)
            world.server.forget_links()

    world.socket.meddle = go_down
    world.socket.is_lost = lambda: went_down and world.clock.now < went_down[0] + downtime
    run = run_in(world)
    if downtime < HOUR:
        return check_succeeded_in(world, run)
    check_failed(run, "the server doesn't answer")
    waited = (world.clock.now - went_down[0]) / SECOND
    assert 4.5 <= waited <= 6, "it didn't wait about five seconds"


def check_forgetting(world):
    """Links may be forgotten at any time. Each question gets one more try, after a new link."""
    rng = world.rng
    chance = rng.choice([0.1, 0.3, 0.6])
    world.socket.max_delay = rng.choice([2000, 100_000])
    world.socket.meddle = lambda request: rng.random() < chance and world.server.forget_links()
    run = run_in(world)

    log = world.socket.log
    unknown = [i for i, exchange in enumerate(log) if "unknown" in exchange.reply]
    questions = [log[i].request for i in unknown]
    if unknown and questions[-1] in questions[:-1]:
        check_failed(run, "orders have no stamp")
        del unknown[-1], questions[-1]
    else:
        check_succeeded_in(world, run)
    assert all(questions.count(question) == 1 for question in questions), "it tried too often"
    for i in unknown:
        assert [e.request[0] for e in log[i + 1 : i + 3]] == ["now", "link"], "it didn't link"


def check_refusals(world):
    """It exits with 0 only if every order got a range, and every comparison an answer."""
    rng, truly_answer = world.rng, world.server.answer
    refusals = ["unknown", "conflict", "unsynchronized", "invalid", "pad 400"]

    def answer(request):
        reply = truly_answer(request)
        if request[0] not in ("stamp", "compare") or rng.random() < 0.7:
            return reply
        if request[0] == "compare":
            return rng.choice(refusals).split()
        if rng.random() < 0.3:
            return rng.choice(refusals[2:]).split()
        return ["stamped", *(rng.choice([stamp, stamp, *refusals[:2]]) for stamp in reply[1:])]

    world.server.answer = answer
    run = run_in(world)

    assert own_name(world) not in world.server.built.names(), "its name is still kept"
    said = {word for exchange in world.socket.log for word in exchange.reply}
    if "conflict" in said:
        check_failed(run, "conflict")
        assert "conflict" in world.socket.log[-2].reply, "it tried to clear a conflict"
    elif refused := said & {"unsynchronized", "invalid", "pad"}:
        check_failed(run, refused.pop())
    elif "unknown" in world.socket.log[-2].reply:
        check_failed(run, "orders have no stamp")
    else:
        check_succeeded_in(world, run)
    assert run.status == 0 or not run.stdout, "it printed answers, and then failed"


def holds_for_seeds(check, count, built):
    """Stops at the first seed that fails, and prints the end of its run."""
    for seed in range(count):
        world = new_world(built, seed)
        if not passes(check, world, detail=f" for seed {seed}"):
            for at, request, reply in world.socket.log[-30:]:
                print(f"  {at - START:>9} {' '.join(request)[:99]} -> {' '.join(reply)[:99]}")
            return False
    return True


# Each check, and how many seeds it gets.
CHECKS = {
    check_recovery: 300,
    check_late_replies: 100,
    check_restart: 300,
    check_forgetting: 300,
    check_refusals: 300,
}

with fresh_server() as built:
    results = [holds_for_seeds(check, count, built) for check, count in CHECKS.items()]
sys.exit(0 if all(results) else 1)
