// What the tests in main.tests share: configs, a server to run, and callers to talk to it.
import json
import server/scenarios { udp_connect_to, wait, write_bytes }
import ./config { Config }
import ./main
import ./simulated { Effect, Fault, Offset, Reference, Seconds, TrueTime }

// The inputs that tests generate.
pub type Stray = Int where -100 <= it <= 100
pub type Delay = Int where 0 <= it <= 400
pub type Lie = Int where -2000 <= it <= 2000
pub type Rate = Int where -200 <= it <= 200
pub type Gap = Int where 0 <= it <= 2000
pub type Pauses = List<Delay> where 1 <= it.size <= 8

// A clock that says it's good to 100 µs, and is. The others are made from it.
pub const right = Reference { name: "only", error_us: 100 }

pub fn off_by(offset_us: Offset) -> Reference { Reference { ..right, offset_us } }

pub fn faulty(effect: Effect, from_s: Seconds = 0, until_s: Seconds? = none) -> Reference {
  Reference { ..right, faults: [Fault { effect, from_s, until_s }] }
}

pub fn one_clock(clock: Reference) -> Config {
  Config { max_faulty: 0, max_drift_ppm: 200, clocks: [clock] }
}

// Three clocks named a, b and c, of which one may be faulty.
pub fn three_clocks(a: Reference = right, b: Reference = right, c: Reference = right) -> Config {
  clocks = [("a", a), ("b", b), ("c", c)].map(((name, clock)) => Reference { ..clock, name })
  Config { max_faulty: 1, max_drift_ppm: 200, clocks }
}

pub fn three_alike(clock: Reference) -> Config { three_clocks(clock, clock, clock) }

// Three right clocks that answer once at the start, and are silent from then on.
pub fn heard_once() -> Config { three_alike(faulty(:silent, from_s: 1)) }

// Five clocks that say they're good to 100 µs. The first two may lie, and the rest use all of that.
pub fn five_clocks(
  strays: [Stray; 5],
  delays: [Delay; 5],
  lies: [(Lie, Lie); 2],
) -> List<Reference> {
  List.filled_by(5, i => Reference {
    name: "c{i}",
    error_us: 100,
    offset_us: strays[i],
    jitter_us: 100 - strays[i].abs(),
    delay_ms: delays[i],
    faults: if lies.get(i) is some((jump, rate)) {
      [Fault { effect: :jump_us(jump) }, Fault { effect: :drift_ppm(rate), from_s: 1 }]
    } else {
      []
    },
  })
}

// Runs the real main with this config for as long as `scenario` takes.
pub fn with_server(config: Config = three_clocks(), scenario: fn()) {
  with_config_file(json.encode(config), scenario)
}

pub fn with_config_file(text: Str, scenario: fn()) {
  scenarios.run(
    main.main,
    settings: ["--listen", "127.0.0.1:8090", "--config", "clocks.json"],
    files: [("clocks.json", text)],
    scenario,
  )
}

// Sends one datagram, and returns the reply, which is empty if none comes.
pub fn send(datagram: Str, client: Str = "client") -> Text {
  udp_connect_to(client, 8090)
  write_bytes(client, datagram, 100ms).bytes().utf8_lossy()
}

// Sends a padded request, and returns the words of its reply that follow the ID.
pub fn ask(request: Str, client: Str = "client") -> Text {
  reply = send("{client} {request}".pad_end(400), client)
  reply.strip_prefix("{client} ")?.strip_suffix("\n") else panic("not a reply to {request}")
}

// The true time, as the server's clocks see it.
pub fn true_time() -> Int { TrueTime.now().micros() }

// A scene begins a little after the server has, so this counts from the clocks' first poll.
pub fn wait_until_uptime(uptime: Duration) {
  first_poll = TrueTime.now.calls[0].result else panic("no clock was polled")
  wait(first_poll + uptime - Clock.now().round_down(1ms))
}

// A reply to `now`.
pub data Told { earliest: Int, latest: Int, sources: Text }

// Asks for the time, and checks that the range has the true time at which it asked.
pub fn ask_time(client: Str = "client") -> Told {
  truth = true_time()
  words = send("{client} now".pad_end(400), client).words().map(word => copy word)
  expect words.size == 7 and words[0] == client and words[1] == "time"
  told = Told {
    earliest: words[2].to_int() else panic("not a number"),
    latest: words[3].to_int() else panic("not a number"),
    sources: words[4..].join(" "),
  }

  expect told.earliest <= truth <= told.latest
  told
}

pub fn ask_wait(instant: Int) -> Int {
  send("x wait {instant}").trim().strip_prefix("x sleep ")?.to_int() else panic("no wait was given")
}

pub fn Told.width(self) -> Int { @latest - @earliest }

// Sends each of these links, and checks that it's kept.
pub fn keep(links: [Str]) {
  for link in links { expect ask(link) == "linked" }
}

// Links the names n1, n2 and so on, each with its number as its time.
pub fn link_names(count: Int) {
  for i in 1..=count { keep(["link n{i} 1 1 {i} {i}"]) }
}

// The links of a gateway named a. Its clock has lost a second by the last one.
pub const earlier_link = "link a 5000000 5000020 1799999985000000 1799999985000040"
pub const first_link = "link a 20000000 20000100 1800000000000000 1800000000000040"
pub const later_link = "link a 22000000 22000020 1800000001999990 1800000002000030"
pub const slipped_link = "link a 35000000 35000020 1800000016000000 1800000016000040"

// Another gateway's link, made between `first_link` and `later_link`.
pub const other_link = "link b 500 520 1800000001000000 1800000001000040"

// The link that a gateway makes in that second of its life.
pub fn link_of_second(name: Str, second: Int) -> Text {
  sent = second * 1_000_000
  earliest = sent + 1_000_000_000_000_000
  "link {name} {sent} {sent + 20} {earliest} {earliest + 40}"
}

// A caller's clock, which showed 0 at the true time `zero` and gains `rate` µs a second.
pub data Gateway { name: Text, zero: Int, rate: Rate }

pub fn Gateway.reading_at(self, truth: Int) -> Int {
  (truth - @zero) * 1_000_000 / (1_000_000 - @rate)
}

// A scene's caller only hears a reply long after it was sent. Taking the round trip to be instant
// gives the tightest link that's true.
pub fn Gateway.link(self) {
  reading = @reading_at(true_time())
  told = ask_time(@name)
  expect ask("link {@name} {reading} {reading} {told.earliest} {told.latest}", @name) == "linked"
}

pub fn Gateway.check_stamp(self, truth: Int) {
  words = ask("stamp {@name} {@reading_at(truth)}", @name)
    .replace("..", " ")
    .words()
    .map(word => word.to_int())
  [none, some(earliest), some(latest)] = words[..] else panic("no range was given")
  expect earliest <= truth <= latest
}
