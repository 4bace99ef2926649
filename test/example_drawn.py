#!/usr/bin/env python3
"""Runs examples/gateway.py through drawn troubles, on the clock and network of simulation.py."""
import errno
import sys
from collections import namedtuple
from functools import partial

from example_harness import check_failed, check_succeeded
from harness import HOUR, SECOND, fresh_server, passes, times_in
from simulation import START, new_world, run_in

TEN_MINUTES = 600 * SECOND


def asked(world, command):
    return [exchange for exchange in world.socket.log if exchange.request[0] == command]


def own_name(world):
    return asked(world, "link")[0].request[1]


def check_succeeded_in(world, run):
    requests = [exchange.request for exchange in world.socket.log]
    check_succeeded(run, world.server.built, requests, offset=world.clock.boot)


def fill_with_gateways(world):
    """Links 64 names, of any age. Returns those that go on as the routine asks of a live one."""
    rng = world.rng
    ages = rng.choice([[0], [0, 590, 601], [613], [0, 590, 601, 613, 3600, 86_400]])
    names = [f"{i:032}" for i in range(64)]  # the longest that names can be
    for name in names:
        last = START - rng.choice(ages) * SECOND - rng.randrange(3) * SECOND
        assert world.server.built.ask(f"link {name} {last} {last} {last} {last}") == ["linked"]

    def keep_linking(name, period):
        world.server.try_linking(name)
        world.clock.at(world.clock.now + period, partial(keep_linking, name, period))

    live = rng.sample(names, rng.choice([0, 8, 32, 61, 63, 64]))
    for name in live:
        period = rng.choice([2 * SECOND, rng.randrange(SECOND, 2 * SECOND)])
        world.clock.at(START + rng.randrange(period), partial(keep_linking, name, period))
    return set(live)


# Each trouble sets itself up in a world. One that passes lasts from `begins` to `ends`, and `dead`
# has the names that no longer link, the oldest first.
Plot = namedtuple("Plot", "begins ends dead")


def no_trouble(world, plot):
    pass


def clocks_are_ahead(world, plot):
    world.server.clock_error = lambda: HOUR


def clocks_were_ahead(world, plot):
    world.server.clock_error = lambda: HOUR if world.clock.now < plot.begins else 0


def outage(world, plot):
    world.server.is_synchronized = lambda: not plot.begins <= world.clock.now < plot.ends


def blackout(world, plot):
    world.socket.is_lost = lambda: plot.begins <= world.clock.now < plot.ends
    world.server.hears_other_gateways = lambda: not world.socket.is_lost()


def some_requests_are_lost(world, plot):
    world.socket.is_lost = lambda: world.rng.random() < 0.2


def rivals_take_free_places(world, plot):
    def meddle(request):
        if request[0] == "link" and world.rng.random() < 0.7:
            world.server.try_linking(f"rival-{world.clock.now}")

    world.socket.meddle = meddle


def a_dead_name_leaves(world, plot):
    if plot.dead:
        world.clock.at(plot.begins, partial(world.server.built.ask, f"unlink {plot.dead[-1]}"))


# The flags say what the example can't be held to under that trouble.
Trouble = namedtuple("Trouble", "set_up ends_watch delays_watch spoils_links", defaults=[False] * 3)
TROUBLES = [
    Trouble(no_trouble),
    Trouble(clocks_are_ahead, spoils_links=True),
    Trouble(clocks_were_ahead, spoils_links=True),
    Trouble(outage, ends_watch=True),
    Trouble(blackout, delays_watch=True),
    Trouble(some_requests_are_lost, delays_watch=True),
    Trouble(rivals_take_free_places),
    Trouble(a_dead_name_leaves),
]


def answered(world, command):
    return [exchange for exchange in asked(world, command) if exchange.reply]


def others_unlinked(world):
    """Returns the names, other than its own, that the example unlinked, in order."""
    names = [exchange.request[1] for exchange in answered(world, "unlink")]
    return [name for name in names if name != own_name(world)]


def earliests_told(world):
    return [int(exchange.reply[1]) for exchange in asked(world, "now") if "time" in exchange.reply]


def old_names(listing, now):
    return {name: at for name, at in times_in(listing.reply).items() if now - at > TEN_MINUTES}


def check_no_harm(world, run, live):
    """It unlinks no live name, none in silence, and none unless its link has just got `full`."""
    gone = others_unlinked(world)
    assert not live.intersection(gone), "a live gateway lost its links"
    assert all(name in run.stderr.split() for name in gone), "it unlinked a name in silence"

    steps = [e for e in world.socket.log if e.reply and e.request[0] in ("link", "unlink", "names")]
    for last, step in zip(steps, steps[1:]):
        if step.request[0] == "unlink" and step.request[1] != own_name(world):
            assert last.reply == ["full"], "it unlinked a name though it may have had room"


def check_watch(world, trouble):
    """Its two lists are five seconds apart, and it asks `now` once a second between them."""
    first, second = answered(world, "names")
    assert second.at - first.at >= 5 * SECOND, "it didn't watch for five seconds"
    if not trouble.delays_watch:
        nows = [e.at for e in asked(world, "now") if first.at <= e.at <= second.at]
        watch = [first.at, *nows, second.at]
        assert all(b - a <= SECOND for a, b in zip(watch, watch[1:])), "it didn't keep asking now"


def check_making_room(world, run, trouble):
    """It unlinks the oldest dead names until its link is kept, and gives up only with none left."""
    first, second = answered(world, "names")
    old = old_names(first, now=min(earliests_told(world)))
    dead = [name for name, at in times_in(second.reply).items() if old.get(name) == at]
    gone = others_unlinked(world)
    assert gone == dead[: len(gone)], "those aren't the oldest dead names"
    if not any(exchange.reply == ["linked"] for exchange in asked(world, "link")):
        assert gone == dead, "it gave up with a dead name left"
        check_failed(run, "no room")
    elif not trouble.spoils_links:
        check_succeeded_in(world, run)


def check_recovery(world):
    """Whatever makes names look old, it takes just the room that it needs, from dead ones."""
    trouble = world.rng.choice(TROUBLES)
    begins = START + world.rng.randrange(SECOND // 100, 4 * SECOND)
    ends = begins + world.rng.randrange(SECOND, 4 * SECOND)
    live = fill_with_gateways(world)
    dead = [name for name in world.server.built.names() if name not in live]
    trouble.set_up(world, Plot(begins, ends, dead))
    run = run_in(world)

    # First the harm, and then the routine's rule.
    check_no_harm(world, run, live)
    first, *later = answered(world, "names")
    if not old_names(first, now=earliests_told(world)[0]):
        assert not others_unlinked(world) and not later, "it watched, or unlinked, with no name old"
        check_failed(run, "no room")
    elif trouble.ends_watch:
        assert not others_unlinked(world), "it unlinked a name after an outage"
        check_failed(run, "the server is unsynchronized")
    else:
        check_watch(world, trouble)
        check_making_room(world, run, trouble)


def check_late_replies(world):
    """Late copies of any replies, to this run or to earlier ones, never make a stamp false."""
    rng = world.rng

    def deliver_copies(request):
        for reply in rng.sample(world.socket.replies, rng.randint(0, len(world.socket.replies))):
            world.socket.deliver(reply, after=rng.choice([0, 0, 1000, SECOND]))

    world.socket.meddle = deliver_copies
    world.socket.is_lost = lambda: rng.random() < 0.1
    for _ in range(3):
        # After a reboot, the clock may show just what it did in the run before.
        world.clock.boot, world.socket.log = world.clock.now - HOUR, []
        run = run_in(world)
        check_succeeded_in(world, run)
        world.clock.wait(rng.choice([0, 1, 60]))
    assert len(set(world.socket.ids)) == len(world.socket.ids), "an ID was used twice"


def check_restart(world):
    """The server goes down before any one request. It's waited for, for about five seconds."""
    rng = world.rng
    last_answered = rng.randrange(8)
    downtime = rng.choice([rng.randrange(1, 7 * SECOND // 2), HOUR])
    world.socket.loss_errno = rng.choice([None, errno.ECONNREFUSED, errno.EHOSTUNREACH])
    world.socket.max_delay = rng.choice([2000, 100_000])
    went_down = []

    def go_down(request):
        if len(world.socket.log) == last_answered:
            went_down.append(world.clock.now)
            world.server.forget_links()

    world.socket.meddle = go_down
    world.socket.is_lost = lambda: went_down and world.clock.now < went_down[0] + downtime
    run = run_in(world)
    if downtime < HOUR:
        return check_succeeded_in(world, run)
    check_failed(run, "the server doesn't answer")
    waited = (world.clock.now - went_down[0]) / SECOND
    assert 4.5 <= waited <= 6, "it didn't wait about five seconds"


def check_forgetting(world):
    """Links may be forgotten at any time. Each question gets one more try, after a new link."""
    rng = world.rng
    chance = rng.choice([0.1, 0.3, 0.6])
    world.socket.max_delay = rng.choice([2000, 100_000])
    world.socket.meddle = lambda request: rng.random() < chance and world.server.forget_links()
    run = run_in(world)

    log = world.socket.log
    unknown = [i for i, exchange in enumerate(log) if "unknown" in exchange.reply]
    questions = [log[i].request for i in unknown]
    if unknown and questions[-1] in questions[:-1]:
        check_failed(run, "orders have no stamp")
        del unknown[-1], questions[-1]
    else:
        check_succeeded_in(world, run)
    assert all(questions.count(question) == 1 for question in questions), "it tried too often"
    for i in unknown:
        assert [e.request[0] for e in log[i + 1 : i + 3]] == ["now", "link"], "it didn't link"


def check_refusals(world):
    """It exits with 0 only if every order got a range, and every comparison an answer."""
    rng, truly_answer = world.rng, world.server.answer
    refusals = ["unknown", "conflict", "unsynchronized", "invalid", "pad 400"]

    def answer(request):
        reply = truly_answer(request)
        if request[0] not in ("stamp", "compare") or rng.random() < 0.7:
            return reply
        if request[0] == "compare":
            return rng.choice(refusals).split()
        if rng.random() < 0.3:
            return rng.choice(refusals[2:]).split()
        return ["stamped", *(rng.choice([stamp, stamp, *refusals[:2]]) for stamp in reply[1:])]

    world.server.answer = answer
    run = run_in(world)

    assert own_name(world) not in world.server.built.names(), "its name is still kept"
    said = {word for exchange in world.socket.log for word in exchange.reply}
    if "conflict" in said:
        check_failed(run, "conflict")
        assert "conflict" in world.socket.log[-2].reply, "it tried to clear a conflict"
    elif refused := said & {"unsynchronized", "invalid", "pad"}:
        check_failed(run, refused.pop())
    elif "unknown" in world.socket.log[-2].reply:
        check_failed(run, "orders have no stamp")
    else:
        check_succeeded_in(world, run)
    assert run.status == 0 or not run.stdout, "it printed answers, and then failed"


def holds_for_seeds(check, count, built):
    """Stops at the first seed that fails, and prints the end of its run."""
    for seed in range(count):
        world = new_world(built, seed)
        if not passes(check, world, detail=f" for seed {seed}"):
            for at, request, reply in world.socket.log[-30:]:
                print(f"  {at - START:>9} {' '.join(request)[:99]} -> {' '.join(reply)[:99]}")
            return False
    return True


# Each check, and how many seeds it gets.
CHECKS = {
    check_recovery: 300,
    check_late_replies: 100,
    check_restart: 300,
    check_forgetting: 300,
    check_refusals: 300,
}

with fresh_server() as built:
    results = [holds_for_seeds(check, count, built) for check, count in CHECKS.items()]
sys.exit(0 if all(results) else 1)
