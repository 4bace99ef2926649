// These tests run the real main on a simulated network and clock. scenes.tests has their helpers.
import sim
import server/scenarios { checkpoint, move_clock, send_sigterm, start, wait }
import ./scenes {
  Delay, Gap, Gateway, Lie, Pauses, Rate, Stray, ask, ask_time, ask_wait, earlier_link, faulty,
  first_link, five_clocks, heard_once, keep, later_link, link_names, link_of_second, off_by,
  one_clock, other_link, right, send, slipped_link, three_alike, three_clocks, true_time,
  wait_until_uptime, with_config_file, with_server,
}
import ./simulated { Fault, Reference, TrueTime }

// The simulator counts whole milliseconds, and makes up the wall clock's last three digits. To the
// server that would be drift far beyond its limit, so these tests drop those digits.
shared type SteadyClock {}

SteadyClock is TrueTime {
  fn now(self) -> Moment { Clock.now().round_down(1ms) }
}

with scenarios, TrueTime = SteadyClock {}

test "a caller gets a tight range and the clocks behind it" {
  with_server(() => {
    told = ask_time()
    expect told.sources == "used=a,b,c excluded= silent="
    expect 200 <= told.width() <= 300
    expect send("x now please") == "x invalid\n"
  })
}

test "a clock is excluded while it's wrong, and used again once it's right" {
  with_server(three_clocks(b: faulty(:jump_us(-5000), from_s: 2, until_s: 4)), () => {
    wait(3s)
    expect ask_time().sources == "used=a,c excluded=b silent="
    wait(2s)
    expect ask_time().sources == "used=a,b,c excluded= silent="
  })
}

test "widening alone brings an excluded clock back" {
  clock = Reference { ..faulty(:silent, from_s: 1), error_us: 50 }
  config = three_clocks(clock, clock, Reference { ..clock, offset_us: 1_000_000 })
  with_server(Config { ..config, max_drift_ppm: 100_000, poll_ms: 2000 }, () => {
    wait_until_uptime(3s)
    expect ask_time().sources == "used=a,b excluded=c silent="
    wait_until_uptime(7s)
    expect ask_time().sources == "used=a,b,c excluded= silent="
  })
}

test "a clock that drifts away never takes the range with it" {
  with_server(three_clocks(off_by(-100), off_by(100), faulty(:drift_ppm(50))), () => {
    for _ in 0..30 {
      _ = ask_time()
      wait(400ms)
    }

    expect ask_time().sources == "used=a,b excluded=c silent="
  })
}

test "with no news the range widens, and then the server is unsynchronized until there is some" {
  with_server(three_alike(faulty(:silent, from_s: 1, until_s: 20)), () => {
    wait(5s)
    expect 2200 <= ask_time().width() <= 2300
    wait(5s)
    expect send("x now".pad_end(400)) == "x unsynchronized silent=a,b,c\n"
    wait(11s)
    expect ask_time().width() < 700
  })
}

test "clocks that all disagree leave the server unsynchronized" {
  with_server(three_clocks(a: off_by(-9000), c: off_by(9000)), () => {
    expect send("x now".pad_end(400)) == "x unsynchronized silent=\n"
    expect send("x passed 0") == "x unsynchronized\n"
    expect send("x wait 0") == "x unsynchronized\n"
    expect send("x order 1 2 3 4") == "x before\n"
  })
}

test "a step of the wall clock is made good by the next poll" {
  with_server(() => {
    move_clock(each(1h, -1h))
    wait(1100ms)
    expect ask_time().sources == "used=a,b,c excluded= silent="
  })
}

test "a slow clock holds up no other, and its delay doesn't make it wrong" {
  with_server(three_clocks(c: Reference { ..right, delay_ms: 3000 }), () => {
    expect ask_time().sources == "used=a,b excluded= silent=c"
    wait(4s)
    expect ask_time().sources == "used=a,b,c excluded= silent="
  })
}

// Moving the wall clock moves the true time, and leaves the server's own clock behind.
test "the range keeps up with the true time when the server's clock drifts at the limit" {
  step = each(1ms, -1ms)
  offset_us = if step > 0s { -100 } else { 100 }
  clock = Reference { ..faulty(:silent, from_s: 1, until_s: 20), offset_us }
  with_server(three_alike(clock), () => {
    wait(5s)
    move_clock(step)
    _ = ask_time()
  })
}

test "the range allows for the drift that the operator states, and for no more" {
  drift_ppm = each(0, 1000, 100_000)
  with_server(Config { ..heard_once(), max_drift_ppm: drift_ppm }, () => {
    wait_until_uptime(5s)
    move_clock(each(5us, -5us) * drift_ppm)

    // That's the clocks' error and five seconds of drift on each side, and some rounding.
    expect 0 <= ask_time().width() - (200 + 10 * drift_ppm) <= 5
  })
}

test "a wait allows for the drift that the operator states" {
  // The range begins 100 µs and a second's drift before now, and the waiter's clock may run fast.
  (drift_ppm, least) = each((0, 8_900_100), (100_000, 10_000_111))
  with_server(Config { ..heard_once(), max_drift_ppm: drift_ppm }, () => {
    wait_until_uptime(1s)
    expect 0 <= ask_wait(true_time() + 8_900_000) - least <= 5
  })
}

test "samples are used for as long as the operator states" {
  max_age_ms = each(2000, 60_000)
  with_server(Config { ..heard_once(), max_age_ms }, () => {
    wait_until_uptime(max_age_ms * 1ms)
    expect ask_time().sources == "used=a,b,c excluded= silent="
    expect send("x now".pad_end(400)) == "x unsynchronized silent=a,b,c\n"
  })
}

test "the server puts up with as many liars as the operator states, and no more" {
  max_faulty = each(0..=2)
  liars = each(0..=2)
  clocks =
    List.filled_by(5, i => Reference { ..off_by(if i < liars { 9000 } else { 0 }), name: "c{i}" })
  with_server(Config { max_faulty, max_drift_ppm: 200, clocks }, () => {
    expect send("x passed 0") == if liars <= max_faulty { "x yes\n" } else { "x unsynchronized\n" }
  })
}

test "a clock that was wrong counts as faulty until its last sample is too old" {
  // c0 lies and then falls silent, and c1 tells the same lie later. They're never wrong at once.
  lie = Fault { effect: :jump_us(each(9000, -9000)) }
  faults: List<List<Fault>> = [
    [Fault { ..lie, until_s: 1 }, Fault { effect: :silent, from_s: 1 }],
    [Fault { ..lie, from_s: 5 }],
    [],
    [],
    [],
  ]
  clocks = List.filled_by(5, i => Reference { name: "c{i}", error_us: 100, faults: faults[i] })
  max_faulty = each(1, 2)
  with_server(Config { max_faulty, max_drift_ppm: 200, clocks }, () => {
    wait_until_uptime(6s)
    if max_faulty == 1 {
      expect send("x now".pad_end(400)) == "x unsynchronized silent=\n"
    } else {
      expect ask_time().sources == "used=c2,c3,c4 excluded=c0,c1 silent="
    }

    wait_until_uptime(11s)
    expect ask_time().sources == "used=c2,c3,c4 excluded=c1 silent=c0"
  })
}

test "the clocks are polled as often as the operator states" {
  poll_ms = each(50, 1000, 3000)
  with_server(Config { ..three_clocks(), poll_ms }, () => {
    wait_until_uptime(poll_ms * 10_500us)
    expect TrueTime.now.calls.size == 3 * 11
  })
}

test "with slow, noisy clocks and two liars in five, the range has the true time" (
  strays: [Stray; 5],
  delays: [Delay; 5],
  lies: [(Lie, Lie); 2],
  pauses: Pauses,
) {
  clocks = five_clocks(strays, delays, lies)
  config = Config { max_faulty: 2, max_drift_ppm: 200, poll_ms: 300, clocks }
  with_server(config, () => {
    wait(500ms)
    for pause in pauses {
      wait(pause * 1ms)
      expect ask_time().sources.contains("c2,c3,c4 excluded=")
    }
  })
}

test "clocks may take turns to lie, as long as max_age_ms passes between the turns" (
  lie: Lie,
  delays: [Delay; 3],
  pause: Delay,
) {
  clocks = List.filled_by(3, i => Reference {
    name: "c{i}",
    error_us: 100,
    delay_ms: delays[i],
    faults: [Fault { effect: :jump_us(lie), from_s: 3 * i, until_s: 3 * i + 1 }],
  })

  config = Config { max_faulty: 1, max_drift_ppm: 200, poll_ms: 1000, max_age_ms: 2000, clocks }
  with_server(config, () => {
    wait(500ms + pause * 1ms)
    for _ in 0..16 {
      _ = ask_time()
      wait(400ms)
    }
  })
}

test "callers who ask together, while the clocks are polled, each get their own true answer" {
  with_server(Config { ..three_clocks(), poll_ms: 1 }, () => {
    // A range is for the moment of the answer, which is when it's asked only with no time in
    // transit.
    sim.set_max_delay(0s)
    simulate(only: [], () => { _ = tasks.map_index(4, i => ask_time("client-{i}")) })
  })
}

test "an instant that may be just behind the true time hasn't definitely passed" {
  with_server(() => {
    expect send("x passed {true_time() - 50}") == "x no\n"
    expect send("x passed {true_time() - 200}") == "x yes\n"
    expect send("x wait {true_time() - 200}") == "x sleep 0\n"
  })
}

test "after the wait that it was told, a caller's instant has passed" {
  with_server(() => {
    instant = true_time() + 3_000_000
    micros = ask_wait(instant)

    // That's three seconds, 600 µs for the caller's drift, and the range's own uncertainty.
    expect 3_000_700 <= micros <= 3_000_750
    expect send("x passed {instant}") == "x no\n"
    wait(micros * 1us)
    expect send("x passed {instant}") == "x yes\n"
  })
}

test "two ranges are put in order only if they don't overlap" {
  with_server(() => {
    expect send("a order 10 19 20 30") == "a before\n"
    expect send("b order 20 30 10 19") == "b after\n"
    expect send("c order 10 20 20 30") == "c overlap\n"
    expect send("d order 20 10 20 30") == "d invalid\n"
  })
}

test "one link stamps readings before, during and after its round trip" {
  with_server(() => {
    keep([first_link])
    expect ask("stamp a 21000000 20000050 19000000")
      == "stamped 1800000000999699..1800000001000242 1799999999999948..1800000000000092 "
        + "1799999998999698..1799999999000241"
  })
}

test "a link reaches max_age_ms each way, and only its own name's readings" {
  with_server(() => {
    keep([first_link])
    expect ask("stamp a 30000100 30000101 10000000 9999999")
      == "stamped 1800000009997999..1800000010002142 unknown "
        + "1799999989997898..1799999990002041 unknown"
    expect ask("stamp nobody 5") == "stamped unknown"
  })
}

test "a stamp that would reach back before 1970 is unknown" {
  with_server(() => {
    keep([first_link, "link z 100 100 0 0"])
    expect ask("stamp z 50 200") == "stamped unknown 98..102"
  })
}

test "a later link narrows a stamp, and may be repeated" {
  with_server(() => {
    keep([first_link, later_link, later_link])
    expect ask("stamp a 21000000") == "stamped 1800000000999768..1800000001000231"
  })
}

test "two events are put in order only if their stamps share no instant" {
  with_server(() => {
    keep([first_link, later_link, other_link])
    expect ask("stamp b 753") == "stamped 1800000001000231..1800000001000295"
    expect ask("compare a 21000000 b 753") == "overlap"
    expect ask("compare a 21000000 b 754") == "before"
    expect ask("compare b 754 a 21000000") == "after"
    expect ask("compare a 21000000 a 21000001") == "overlap"
  })
}

test "a clock that lost a second gets a conflict only where links from both sides reach" {
  with_server(() => {
    keep([first_link, later_link, other_link, slipped_link])
    expect ask("stamp a 21000000 28000000 35000010")
      == "stamped 1800000000999768..1800000001000231 conflict 1800000015999988..1800000016000052"
  })
}

test "compare reports the first stamp that has no range" {
  with_server(() => {
    keep([first_link, later_link, slipped_link])
    expect ask("compare a 28000000 nobody 5") == "conflict"
    expect ask("compare nobody 5 a 28000000") == "unknown"
  })
}

test "a request about links with the wrong arguments is invalid, and changes nothing" {
  with_server(() => {
    keep([first_link])
    for request in ["link c 2 1 5 6", "link c 1 2 6 5", "link c.d 1 2 5 6", "unlink"] {
      expect ask(request) == "invalid"
    }

    for readings in ["", " -1", " 5".repeat(17)] { expect ask("stamp a{readings}") == "invalid" }
    expect ask("compare a 1 b") == "invalid"
    expect ask("names") == "kept a=1800000000000040"
  })
}

test "a stamp that wouldn't fit its request is asked for padding" {
  with_server(() => {
    keep([other_link])
    expect send("1 stamp b 753") == "1 pad 400\n"
  })
}

test "a 65th name is refused until another is unlinked" {
  with_server(() => {
    keep([first_link, later_link])
    link_names(63)
    expect ask("link late 100 100 5000 5000") == "full"
    expect ask("stamp late 100") == "stamped unknown"
    expect ask("unlink a") == "unlinked" and ask("unlink a") == "unlinked"
    expect ask("stamp a 21000000") == "stamped unknown"
    expect ask("link late 100 100 5000 5000") == "linked"
  })
}

test "a name's 4,097th link pushes out its first, even if that was just repeated" {
  with_server(() => {
    link_names(63)
    keep(["link late 100 100 5000 5000"])

    // These take minutes of the server's time, which makes no link too old.
    for n in 100_000_001..=100_004_095 { expect ask("link late {n} {n} {n} {n}") == "linked" }
    expect ask("link late 100 100 5000 5000") == "linked"
    expect ask("stamp late 100") == "stamped 4998..5002"
    expect ask("link late{" 100004096".repeat(4)}") == "linked"
    expect ask("stamp late 100") == "stamped unknown"
  })
}

test "a late link brings an unlinked name back, without its other links" {
  with_server(one_clock(right), () => {
    keep(["link a 100 100 5000 5000", "link a 200 200 9000 9000"])
    expect ask("stamp a 200") == "stamped conflict"
    expect ask("unlink a") == "unlinked"
    expect ask("names") == "kept"

    keep(["link a 100 100 5000 5000"])
    expect ask("names") == "kept a=5000"
    expect ask("stamp a 200") == "stamped 5098..5102"
  })
}

test "an old event is stamped under a spare name, which costs no recent stamp" {
  set_time_limit(120s)
  with_server(() => {
    for i in 0..8192 { expect ask(link_of_second("a", i)) == "linked" }
    recent_only = "stamped unknown 1000008189999978..1000008190000042"
    expect ask("stamp a 5000000 8190000000") == recent_only

    for i in 0..16 { expect ask(link_of_second("spare", i)) == "linked" }
    expect ask("stamp spare 5000000") == "stamped 1000000004999978..1000000005000042"
    expect ask("unlink spare") == "unlinked"
    expect ask("stamp a 5000000 8190000000") == recent_only

    // Under the gateway's own name, old links push out the recent ones.
    for i in 0..4096 { expect ask(link_of_second("a", i)) == "linked" }
    expect ask("stamp a 5000000 8190000000") == "stamped 1000000004999978..1000000005000042 unknown"
  })
}

test "links outlast an outage, but not a restart" {
  clock = faulty(:silent, from_s: 2, until_s: 5)
  with_server(Config { ..one_clock(clock), poll_ms: 100, max_age_ms: 500 }, () => {
    wait_until_uptime(1s)
    expect ask(first_link) == "linked"
    expect ask("link gone 9 9 9 9") == "linked"

    wait_until_uptime(4s)
    expect ask("stamp a 20000050") == "unsynchronized"
    expect ask("compare a 20000050 b 753") == "unsynchronized"
    expect ask("stamp a") == "invalid"
    expect ask(other_link) == "linked"
    expect ask("unlink gone") == "unlinked"

    wait_until_uptime(6s)
    expect ask("stamp a 20000050") == "stamped 1799999999999948..1800000000000092"
    expect ask("compare a 20000050 b 753") == "before"
    expect ask("stamp gone 9") == "stamped unknown"

    send_sigterm()
    start([])
    expect ask("stamp a 20000050") == "stamped unknown"
  })
}

test "a stamp goes by the drift and the reach that the operator states" {
  with_server(Config { ..heard_once(), max_drift_ppm: 1000, max_age_ms: 2000 }, () => {
    expect ask("link a 0 0 5000 5000") == "linked"
    expect ask("stamp a 2000000 2000001") == "stamped 2002999..2007002 unknown"
  })
}

test "gateways that drift and link at once get true stamps, and never the wrong order" (
  rates: [Rate; 2],
  stray: Stray,
  pauses: Pauses,
  gap: Gap,
) {
  with_server(three_alike(off_by(stray)), () => {
    begun = true_time()
    gateways = List.filled_by(2, i => Gateway {
      name: "g{i}",
      zero: begun - (i + 9) * 1_000_000,
      rate: rates[i],
    })

    _ = tasks.map(gateways, gateway => {
      for pause in pauses {
        gateway.link()
        gateway.check_stamp(true_time())
        _ = tasks.sleep(pause * 1ms)
      }
    })

    for truth in [begun - 5_000_000, begun + 150_000, true_time() + 5_000_000] {
      for gateway in gateways { gateway.check_stamp(truth) }
      first = "g0 {gateways[0].reading_at(truth)}"
      expect ask("compare {first} g1 {gateways[1].reading_at(truth + gap)}") is "before" | "overlap"
      expect ask("compare {first} g1 {gateways[1].reading_at(truth - gap)}") is "after" | "overlap"
      expect ask("compare {first} g1 {gateways[1].reading_at(truth + 10_000)}") == "before"
    }
  })
}

test "a false link changes no other name's stamps, and no answer about the present" {
  with_server(() => {
    expect ask(other_link) == "linked"
    expect ask("link liar 500 520 {true_time() + 9_000_000} {true_time() + 9_000_000}") == "linked"
    expect ask("stamp b 753") == "stamped 1800000001000231..1800000001000295"
    expect ask_time().sources == "used=a,b,c excluded= silent="
    expect ask("passed {true_time()}") == "no"
  })
}

test "when too many clocks lie for a while, stamps on either side of the conflict can be wrong" {
  (ahead, wrong_at, right_at) = each(
    (faulty(:jump_us(5_000_000), until_s: 13), 0, 26),
    (faulty(:jump_us(5_000_000), from_s: 13), 26, 0),
  )
  with_server(three_clocks(ahead, ahead), () => {
    gateway = Gateway { name: "a", zero: true_time(), rate: 0 }
    var events = List<Int>()
    for second in 0..=26 {
      wait_until_uptime(second * 1s + 500ms)
      events.push(true_time())
      reading = gateway.reading_at(events[second])
      told = ask("now").words().map(word => copy word)
      expect ask("link a {reading} {reading} {told[1]} {told[2]}") == "linked"
    }

    gateway.check_stamp(events[right_at])
    expect ask("stamp a {gateway.reading_at(events[13])}") == "stamped conflict"

    // This one gets an ordinary stamp, but as if it had happened 5 s later.
    late = Gateway { ..gateway, zero: gateway.zero + 5_000_000 }
    late.check_stamp(events[wrong_at] + 5_000_000)
  })
}

test "when callers ask together for more names than there are, just 64 get one" {
  with_server(() => {
    replies = tasks.map_index(70, i => ask("link n{i} 1 2 3 4", "client-{i}"))
    expect replies.count(reply => reply == "linked") == 64
    expect replies.count(reply => reply == "full") == 6

    // A name that's kept takes more links, and only unlinking such a name makes room.
    kept = replies.find("linked") else panic("none was linked")
    expect ask("link n{kept} 5 6 7 8") == "linked"
    expect ask("unlink nobody") == "unlinked"
    expect ask("link late 1 2 3 4") == "full"
    expect ask("link late 2 1 3 4") == "invalid"
    expect ask("unlink n{kept}") == "unlinked"
    expect ask("link late 1 2 3 4") == "linked"
  })
}

test "no name is listed until a valid link comes" {
  with_server(() => {
    expect ask("names") == "kept"
    expect ask("stamp ghost 5") == "stamped unknown" and ask("link bad 2 1 5 6") == "invalid"
    expect ask("compare ghost 5 ghost 6") == "unknown"
    expect ask("names") == "kept"
  })
}

test "names with an argument is invalid" {
  with_server(() => {
    expect ask("names a") == "invalid" and ask("names 1 2") == "invalid"
  })
}

test "the oldest name is listed first" {
  with_server(() => {
    keep([first_link, other_link, "link z 100 100 0 900"])
    expect ask("names") == "kept z=900 a=1800000000000040 b=1800000001000040"
  })
}

test "a new link raises its name's time, and an old one doesn't lower it" {
  with_server(() => {
    keep([first_link, other_link, "link z 100 100 0 900"])
    expect ask("names") == "kept z=900 a=1800000000000040 b=1800000001000040"
    for request in [later_link, earlier_link] {
      keep([request])
      expect ask("names") == "kept z=900 b=1800000001000040 a=1800000002000030"
    }
  })
}

test "listing the names changes no stamp" {
  with_server(() => {
    keep([first_link, later_link, earlier_link])
    expect ask("names") == "kept a=1800000002000030"
    expect ask("stamp a 21000000") == "stamped 1800000000999768..1800000001000231"
  })
}

test "names with the same time are listed by their bytes, even after an unlink" {
  with_server(() => {
    keep([first_link, other_link, "link z 100 100 0 900"])
    for name in ["g9", "g10", "_x", "Z"] { keep(["link {name} 1 1 900 900"]) }
    expect ask("unlink a") == "unlinked"
    expect ask("names") == "kept Z=900 _x=900 g10=900 g9=900 z=900 b=1800000001000040"
  })
}

test "an unlinked name is no longer listed" {
  with_server(() => {
    link_names(7)
    for i in [1, 7, 6, 5, 4, 3, 2] { expect ask("unlink n{i}") == "unlinked" }
    expect ask("names") == "kept"
  })
}

test "a link that was pushed out no longer counts toward its name's time" {
  with_server(() => {
    keep(["link d 1 1 9000 9000"])
    for i in 1..=4095 { expect ask("link d {i} {i} {i} {i}") == "linked" }
    expect ask("names") == "kept d=9000"
    keep(["link d 4096 4096 4096 4096"])
    expect ask("names") == "kept d=4096"
  })
}

test "after full, a caller lists the names and unlinks the oldest to make room" {
  with_server(() => {
    keep(["link d 4096 4096 4096 4096"])
    link_names(63)
    expect ask("link late 1 1 5000 5000") == "full"
    n2_to_n63 = List.filled_by(62, i => "n{i + 2}={i + 2}").join(" ")
    expect ask("names") == "kept n1=1 {n2_to_n63} d=4096"
    expect ask("unlink n1") == "unlinked"
    expect ask("link late 1 1 5000 5000") == "linked"
    expect ask("names") == "kept {n2_to_n63} d=4096 late=5000"
  })
}

test "the longest list comes whole, but only for a request that's a third of its size" {
  with_server(() => {
    (id, last) = ("i".repeat(32), 253_402_300_799_999_999)
    names = List.filled_by(64, i => i.zero_pad(32))
    for name in names { expect ask("link {name} 1 1 1 {last}") == "linked" }

    whole = "{id} kept {names.map(name => "{name}={last}").join(" ")}\n"
    expect whole.size == 3 * 1122
    for size in [38, 400, 1121] { expect send("{id} names".pad_end(size)) == "{id} pad 1200\n" }
    for size in [1122, 1200] { expect send("{id} names".pad_end(size)) == whole }
  })
}

test "the names are listed in an outage, and a restart leaves none" {
  with_server(one_clock(faulty(:silent)), () => {
    expect ask("now") == "unsynchronized silent=only"
    expect ask("link a 1 2 30 40") == "linked"
    expect ask("names") == "kept a=40"

    send_sigterm()
    start([])
    expect ask("names") == "kept"
  })
}

test "callers who link, list and unlink together each see their own changes" {
  with_server(() => {
    expect ask("link stays 1 1 99 99") == "linked"
    _ = tasks.map_index(8, i => {
      client = "client-{i}"
      _ = tasks.sleep(i * 50ms)
      expect ask("link n{i} 1 1 {i} {i}", client) == "linked"
      listed = ask("names", client)
      expect listed.count(" n{i}={i} ") == 1 and listed.ends_with(" stays=99")
      expect ask("unlink n{i}", client) == "unlinked"
      expect not ask("names", client).contains(" n{i}=")
    })

    expect ask("names") == "kept stays=99"
  })
}

// Every other test's file is written by `json.encode`, which would hide a renamed field.
test "a hand-written config is read, and takes the defaults for what it leaves out" {
  text = `{"max_faulty":0,"max_drift_ppm":200,"clocks":[{"name":"a","error_us":100,`
    + `"faults":[{"effect":"silent","from_s":3}]}]}`
  with_config_file(text, () => {
    wait_until_uptime(2500ms)
    expect TrueTime.now.calls.size == 3
    wait_until_uptime(12s)
    expect 0 <= ask_time().width() - (200 + 2 * 10 * 200) <= 5
    expect ask("now") == "unsynchronized silent=a"
  })
}

test "a hand-written config may set the polling, and each of a clock's troubles" {
  (trouble, at_first, later) = each(
    (`"offset_us":-9000`, "excluded=c silent=", "excluded=c silent="),
    (`"delay_ms":2000`, "excluded= silent=c", "excluded= silent="),
    (`"faults":[{"effect":"silent","from_s":1}]`, "excluded= silent=", "excluded= silent=c"),
    (
      `"faults":[{"effect":{"jump_us":9000},"until_s":2}]`,
      "excluded=c silent=",
      "excluded= silent=",
    ),
    (`"faults":[{"effect":{"drift_ppm":200}}]`, "excluded= silent=", "excluded=c silent="),
  )
  text = `{"max_faulty":1,"max_drift_ppm":200,"poll_ms":100,"max_age_ms":5000,"clocks":[`
    + `{"name":"a","error_us":100},{"name":"b","error_us":100},{"name":"c","error_us":100,`
    + trouble
    + "}]}"
  with_config_file(text, () => {
    wait_until_uptime(500ms)
    expect ask_time().sources.ends_with(at_first)
    wait_until_uptime(6950ms)
    expect ask_time().sources.ends_with(later)
  })
}

test "a request that's too small for its reply is asked for padding" {
  with_server(() => { expect send("x now") == "x pad 400\n" })
}

test "a request may have tabs between its words, and zeros before its numbers" {
  with_server(one_clock(right), () => {
    expect send("7\torder\t001 002\t3 0004\r\n") == "7 before\n"
  })
}

test "a datagram of two lines is one request, and gets one reply" {
  with_server(one_clock(right), () => { expect send("7 now\n8 now\n") == "7 invalid\n" })
}

test "a datagram that isn't a request gets no reply" {
  with_server(() => {
    expect send("a invalid") == ""
    expect send("b order 1 2 3 4".pad_end(1201)) == ""
    expect send("c order 1 2 3 4".pad_end(1200)) == "c before\n"
  })
}

test "SIGTERM stops the server at once" {
  with_server(() => {
    since = checkpoint()
    send_sigterm()
    expect since.exit_codes() == [0] and checkpoint().at - since.at < 1000
  })
}

test "the server exits with 1 if its socket breaks" {
  with_server(() => {
    // The client's receive takes the first answer, and the server's next one takes the second.
    Udp.receive.answer_next(:timed_out)
    Udp.receive.answer_next(each(:closed, :malformed))
    since = checkpoint()
    _ = send("x passed 0")
    wait(100ms)
    expect since.exit_codes() == [1]
  })
}
