# Time With Honest Bounds

No clock is exactly right, so two timestamps that are close together may be in the wrong order. An
exchange needs to know when that can happen. This UDP server never gives a single time. It answers
with the earliest and the latest that the time could be, and puts two events in order only if their
ranges don't overlap.

It gets that range by polling several reference clocks, which are simulated. You tell it how many of
them may be wrong, and how fast a clock may drift. It widens each clock's sample as that ages, and
leaves out the clocks that the others contradict. If too few agree, it says that it's unsynchronized
and gives no time.

A caller can also have its own events stamped with the range in which they happened. Such a caller
is called a *gateway* here, after the machines that take an exchange's orders.

## Trying it

Run this in bash, from the project's top folder. It builds and starts the server, asks it three
questions, runs the example gateway (which needs Python 3), and stops the server.

    stet build
    tmp/main --listen 127.0.0.1:9123 --config clocks.json &
    sleep 1
    exec 3<>/dev/udp/127.0.0.1/9123
    ask() { printf '%-400s' "$*" >&3; head -n 1 <&3; }
    ask 1 now
    ask 2 wait $(( $(date +%s%6N) + 5000 ))
    ask 3 order 10 20 20 30
    examples/gateway.py 127.0.0.1 9123
    kill $!

After the build, it prints lines like these, with other numbers:

    listening on 127.0.0.1:9123
    1 time 1799442935139299 1799442935139762 used=gps,atomic,ptp,radio excluded=ntp silent=
    2 sleep 3912
    3 overlap
    order 1: 1799442935180144..1799442935180677
    order 2: 1799442935180199..1799442935180732
    order 3: 1799442935230330..1799442935230883
    order 1 against 2: overlap
    order 1 against 3: before

The first reply gives the range, in microseconds since 1970, and the clocks behind it. The second
says how many microseconds to wait until an instant 5 ms ahead has definitely passed. The third says
that the ranges 10 to 20 and 20 to 30 can't be put in order. The gateway then stamps three orders,
of which the first two came too close together to tell which was first. The IDs 1, 2 and 3 will do
by hand, but a program needs [random ones](#the-protocol).

In [clocks.json](clocks.json), `ntp` is always a second ahead, `radio` drifts away after 10 seconds
and `ptp` falls silent after 30. So if you leave the server running, it's unsynchronized from about
40 to 60 seconds.

## The config file

The file is JSON. Its first two fields are the limits that the server's answers rely on.

| Field | Meaning |
|-|-|
| `max_faulty` | How many different clocks may be wrong within any stretch of `max_age_ms`, even if they take turns. It has to be less than half of them |
| `max_drift_ppm` | How far a second on the server's monotonic clock, or a caller's, may be from a true one, in µs. At most 100,000 |
| `poll_ms` | The pause between one clock's samples, 1,000 by default |
| `max_age_ms` | A clock counts as silent once its latest sample is older than this, 10,000 by default. It's also how far a link reaches |
| `clocks` | 1 to 32 clocks, each with a `name` and the `error_us` that it says it's within |

A simulated clock reads the host's wall clock, which stands for the true time. It may have an
`offset_us`, a `jitter_us`, a `delay_ms` and `faults`. A fault lasts from `from_s` until `until_s`
after the server starts (by default, always), and its `effect` is `"silent"`, `{"jump_us": N}` or
`{"drift_ppm": N}`.

## The protocol

A request is one datagram of words, and its reply is one line. Times are microseconds since 1970
(UTC), up to the end of the year 9999, and a range includes both of its ends.

| Request | Reply | Meaning |
|-|-|-|
| `ID now` | `ID time EARLIEST LATEST used=… excluded=… silent=…` | The range, and the clocks behind it |
| `ID passed T` | `ID yes` or `ID no` | Whether T has definitely passed. `no` only means that it isn't certain |
| `ID wait T` | `ID sleep MICROS` | How long to wait until T has definitely passed, or 0 if it has |
| `ID order E1 L1 E2 L2` | `ID before`, `ID after` or `ID overlap` | Where the first range is, compared with the second |
| `ID link NAME SENT RECEIVED EARLIEST LATEST` | `ID linked` or `ID full` | The caller's clock read SENT before a `now` was sent, and RECEIVED after its reply came with that range |
| `ID stamp NAME X…` | `ID stamped STAMP…` | When that clock showed each of 1 to 16 readings: `EARLIEST..LATEST`, `unknown` or `conflict` |
| `ID compare NAME1 X1 NAME2 X2` | As for `order`, or `ID unknown` or `ID conflict` | What `order` says of the two stamps, even on one clock, or else the first stamp that has no range |
| `ID unlink NAME` | `ID unlinked` | Forgets the name and its links, if there are any |
| `ID names` | `ID kept NAME=TIME…` | Every kept name, if any, with the greatest LATEST among its kept links. The smallest TIME comes first, and ties go by the names' bytes |

- Without enough agreement, `passed`, `wait`, `stamp` and `compare` get `ID unsynchronized`, and
  `now` gets `ID unsynchronized silent=…`. `link`, `unlink` and `names` still work, and links are
  kept.
- Wrong arguments get `ID invalid`, before any other answer, and change nothing. That includes a
  SENT after its RECEIVED, and an EARLIEST after its LATEST.
- An ID is 1 to 32 letters, digits, dashes or underscores. **Never use one twice, even in another
  run,** and ignore every reply but the one with your request's ID. A late reply to an earlier run
  can reach you, and an old `time` makes a false link, with no warning. A count that starts again in
  each run won't do, and nor will a process ID or the monotonic clock, which repeat after a reboot.
  Use 16 random bytes in hex.
- If no reply comes, ask again. While the server is down, your socket may report an error, such as
  a refused connection. Treat that as a lost datagram: wait, and ask again.
- A reply is at most three times the size of its request, and one that wouldn't fit is replaced by
  `ID pad 400`. So pad requests with spaces to 400 bytes, which is always enough except for `names`.
  A request may have up to 1,200.
- **Pad `names` to 1,200 bytes,** which is always enough, and have room for a reply of 3,366. The
  list is never cut short. If it doesn't fit, and 400 wouldn't be enough, you get `ID pad 1200`. A
  long list may cross a network in IP fragments, so the path has to let those through.
- **A range is for the moment at which the server answered,** somewhere between your sending and
  your receiving. For an event at another moment, use `stamp`. `yes` and `sleep` are safe however
  late they arrive.
- Nothing is authenticated, and a name belongs to nobody: any caller may link to it or unlink it. So
  use the server on a network that you trust.

## Stamping events by your own clock

A gateway reads its own monotonic clock at each event, and has the server turn those readings into
ranges afterwards. For that, it sends *links*, each of which ties two readings of its clock to a
range that the server gave it. Its routine has these steps, and the sections after them say what can
go wrong.

1. **Choose a NAME** for your clock. It's formed like an ID, and has nothing to do with the
   reference clocks' names.
2. **Link it, and go on linking,** say once a second. Read the clock (SENT), ask `now`, read the
   clock again (RECEIVED), and send `link` with both readings and the range. If `now` gives no
   range, try again later.
3. **Read the clock at each event,** and keep the reading. That needs no request. Readings are whole
   microseconds, rounded down, with the same limits as times.
4. **Ask `stamp` or `compare`,** best after the next link, which may narrow the stamp. After
   `unsynchronized`, keep the readings and ask later. After `unknown`, link and ask once more, since
   a restart of the server forgets all links. If that fails too, report that the event has no stamp.
5. **`unlink` a name** once its events are stamped, including one from before your clock restarted.
6. **After `full`, [make room](#making-room)** by unlinking a dead name.
7. **After `conflict`, [report it](#what-a-conflict-means).**

[examples/gateway.py](examples/gateway.py) follows these steps for three orders. It exits with 0
only if every order got a range and every comparison an answer. Otherwise it says why on standard
error, and exits with 1. It speaks only IPv4, and needs each reply within half a second. It gives up
on a server that hasn't answered for about five seconds.

### Keeping your links true and alive

- **Take a new name whenever your clock restarts,** as at a reboot, or stops, as in a suspend.
  Otherwise old links count for new readings, and a stamp can be wrong with no warning.
- **Try to link at least every two seconds,** however large `max_age_ms` is, or others may take you
  for dead. If `max_age_ms` is less than that, link at least once in each.
- **Keep a copy of your links** until their events are stamped, since the server can lose them.

### Stamping an old event

A new link doesn't reach an old event. For that, use a spare name, which is new and yours alone.
Send under it just the old links that [count for the reading](#how-a-reading-x-is-stamped), all of
them, then ask, and unlink it afterwards. Under your own name, they could push out your recent
links. Be quick, since a spare name takes up a place, and its old links can make it look dead.

### Making room

The server keeps 64 names at most, and a link for a further one gets `full` and changes nothing. A
name's TIME is about when its gateway last asked for the time. But after an outage, or while the
clocks are ahead, a live name looks old too, and unlinking it loses its links. So take these steps:

1. Ask `names`. If no TIME is over ten minutes behind your `now`, send your link once more, and stop
   if there's still no room.
2. Otherwise watch for five seconds, asking `now` at least once a second, and list the names again.
   Don't count time in which the server doesn't answer. If any `now` gets no range, unlink nothing,
   say so, and stop.
3. Take a name for dead only if it's over ten minutes old, and has the same TIME in both lists.
4. Send your link again, as a place may have come free. While it gets `full`, unlink one dead name,
   the oldest first, report which, and send the link again. Stop at `linked`.

**No list can prove a name dead.** A live gateway can still lose its links if its name looks over
ten minutes old, and none of its links raises its TIME between the two lists. That happens if it's
paused or cut off, if its datagrams are lost, or if the server is unsynchronized just when it asks,
between the watcher's `now`s. A link that arrives after the second list doesn't save it either, and
is lost with the rest, as are those that arrive before a repeat or a late copy of the `unlink`. A
name that you've stopped linking, such as one from before your clock restarted, counts as dead after
ten minutes. And nothing makes another caller follow these steps.

### What a conflict means

Either a link was false, as when more than `max_faulty` clocks were wrong, or your clock broke the
limit on drift. **Stamps on either side of a conflict can be wrong with no warning,** even once the
clocks have recovered, because false links that agree with each other give an ordinary stamp. Don't
clear the conflict by unlinking, or by taking a new name. Nothing shows which links are false, so
that only hides it.

### How a reading X is stamped

- The server takes your word for each link, and keeps the 4,096 of each name that arrived last.
  Repeating a kept link changes nothing, so retries are safe.
- A link counts if X is from `max_age_ms` before its SENT to `max_age_ms` after its RECEIVED,
  inclusive, so a bad link spoils only the readings near it. How long ago it arrived doesn't matter.
- It allows from EARLIEST + (X − RECEIVED − 1) to LATEST + (X − SENT + 1). Each end then moves
  outward by `max_drift_ppm` of the size of its bracket, rounded up to a microsecond.
- The stamp is the range that all the links that count allow. If they share no instant, it's
  `conflict`. If no link counts, or the stamp would reach outside the protocol's times, it's
  `unknown`.

## What's proved, and what's only tested

`stet prove --thorough` checks the proofs, and `stet test --thorough --scripts` runs the tests.

"The limits hold" means that at most `max_faulty` of the samples in use were wrong when they were
read, or have been spoiled since by drift beyond `max_drift_ppm`. A wrong sample stays in use until
it's replaced or older than `max_age_ms`, even if its clock has since recovered or fallen silent.
Beyond the limits, the server can give a wrong answer with no warning. With `max_faulty` 1, a clock
that lies and falls silent, and another that tells the same lie five seconds later, outvote a right
third one, and the range is wrong.

**These are proved while the limits hold,** from the stored samples to the answer:

- The range contains the true time, and an instant that's said to have passed really has.
- If you wait as long as `wait` says, on a clock within `max_drift_ppm`, the instant has passed,
  however late you began.
- Whenever `now` gives a range, each clock with a right sample in use is named as used, and never as
  excluded. If more than half of the clocks have such a sample, the server is synchronized.

**These are proved whether they hold or not,** also from the stored samples to the answer. Here an
instant is *possible* if at most `max_faulty` clocks contradict it.

- The answer goes by the `max_faulty`, `max_drift_ppm` and `max_age_ms` that were read from the
  config. A sample is widened as far as that drift calls for, rounded out to whole microseconds.
- The server is synchronized exactly when more than half of all the clocks agree on a possible
  instant. Otherwise `now`, `passed`, `wait`, `stamp` and `compare` all get `unsynchronized`.
- The range runs from the first possible instant to the last. `passed` says `yes` exactly when T is
  before the first, and `wait` gives the shortest wait that's safe for the whole range.
- `silent=` names the clocks with no sample in use, `used=` those that support a possible instant,
  and `excluded=` the rest. A clock that more than half of the clocks contradict is excluded.
- Two ranges are put in order exactly when they share no instant, and never the wrong way round.

**These are proved of stamps,** from the kept links to the answer:

- Each stamp is exactly what "How a reading X is stamped" gives for its own name's kept links, in
  whatever order they came. No link changes what `now`, `passed`, `wait` or `order` says.
- If the links that count are true, and your clock keeps within `max_drift_ppm`, a stamp's range
  contains the true time of its event, there's no `conflict`, and `compare` is never the wrong way
  round. A link is true if its range had the true time at some moment while your clock was between
  SENT and RECEIVED. **Nothing checks that.** A link can be false if it came from a wrong range,
  from before your clock restarted, or from another caller who used your name.
- `compare` says what `order` does of the two stamps, so it never orders two that overlap.
- A link is stored before `linked` is sent, and `full` is sent just when its name would be the 65th.
  Each name keeps the last 4,096, and a repeat or a refusal changes nothing. Links change only by a
  valid `link` or `unlink`, and only for its own name. No arithmetic on them overflows.

**These are proved of `names`,** from the kept links to the answer:

- The list has each kept name exactly once, with the greatest LATEST among its kept links, and has
  no other name. It's in order of TIME, and then of the names' bytes. No proof says that a name
  with an old TIME is dead.
- It's answered whether or not the server is synchronized, and asking changes no link.

**These are proved from a datagram's bytes to those of its reply,** against the protocol as
[src/grammar.stet](src/grammar.stet) states it:

- The server tries to send one reply to each request that it handles, and none to any other
  datagram. Only wrong arguments get `invalid`.
- The reply goes to the sender, and has the request's own ID and the answer to its own question,
  from the samples and the monotonic clock as they were while it was handled.
- You're asked for padding only if the answer wouldn't fit, and for 1,200 bytes only if 400 are too
  few. 1,200 are always enough for `names`, and 400 for any other request.
- A reply is at most three times the size of its request, and is never itself a request.

**This is proved of polling.** A sample holds what its clock reported, is timed from before the
clock was asked until after it answered, and is stored for that clock alone. No clock's report,
widened sample or wait overflows, whatever the config says.

**These are only tested,** so no proof says that a simulated clock is right, or that the limits
hold:

- The config's JSON is read correctly, and the exit codes are right.
- The simulated clocks behave as configured, and every one goes on being polled every `poll_ms`.
- Each datagram is handed on to be answered, unless it has over 1,200 bytes.
- All requests share one store of links, which lasts until the server stops.
- The longest list of names takes 3,366 bytes.

Tests with generated clocks and gateways check the whole server against the true time. test/run.py
runs the built server with 32 clocks, 15 of them lying, 16 callers at once, every name full, and the
example gateway.

**Nothing is proved of the example gateway.** test/example.py runs it against the built server, and
test/example_drawn.py runs it through drawn troubles on a simulated clock and network.

**These are checked at run time.** The config has to be valid, or else the server doesn't start.
There has to be a place for each clock's sample. Whenever a sample is taken or used, the monotonic
clock mustn't show a time before it. The proofs are about runs that pass those checks. A failed one
drops the request, or in polling ends the server. A smaller step back of that clock isn't noticed,
and counts as drift.
