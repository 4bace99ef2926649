# Time With Honest Bounds

A UDP time server that answers with the earliest and the latest that the time could be. It polls
several simulated reference clocks, widens each sample as it ages, and spans every instant that at
most `max_faulty` of them contradict. Unless a majority of the clocks agree on one of those
instants, it says that it's unsynchronized.

## Running it

    stet build
    tmp/main --listen 127.0.0.1:9123 --config clocks.json

Then, in bash:

    exec 3<>/dev/udp/127.0.0.1/9123
    ask() { printf '%-400s' "$*" >&3; head -n 1 <&3; }
    ask 1 now
    ask 2 wait $(( $(date +%s%6N) + 5000 ))
    ask 3 order 10 20 20 30

The replies look like these:

    1 time 1799442935139299 1799442935139762 used=gps,atomic,ptp,radio excluded=ntp silent=
    2 sleep 3912
    3 overlap

In [clocks.json](clocks.json), `ntp` is always a second ahead, `radio` drifts away after 10 seconds
and `ptp` falls silent after 30. From about 40 to 60 seconds, that leaves the server unsynchronized.

## The protocol

A request is one datagram of words, and its reply is one line. Times are microseconds since 1970
(UTC), up to the end of the year 9999, and a range includes both of its ends.

| Request | Reply | Meaning |
|-|-|-|
| `ID now` | `ID time EARLIEST LATEST used=… excluded=… silent=…` | The range, and the clocks behind it |
| `ID passed T` | `ID yes` or `ID no` | Whether T has definitely passed. `no` only means that it isn't certain |
| `ID wait T` | `ID sleep MICROS` | How long to wait until T has definitely passed, or 0 if it has |
| `ID order E1 L1 E2 L2` | `ID before`, `ID after` or `ID overlap` | Where the first range is, compared with the second |

- Without enough agreement, `passed` and `wait` get `ID unsynchronized`, and `now` gets
  `ID unsynchronized silent=…`. Wrong arguments get `ID invalid`.
- An ID is 1 to 32 letters, digits, dashes or underscores. Use a new one for each request, so that a
  late reply isn't taken for a fresh one. If no reply comes, ask again.
- A reply is at most three times the size of its request, and one that wouldn't fit is replaced by
  `ID pad 400`. So pad requests with spaces to 400 bytes, which is always enough. A request may have
  up to 1,200.
- **A range is for the moment at which the server answered,** somewhere between your sending and
  your receiving. For an event at another moment, widen it by the time between them, counting the
  whole round trip. `yes` and `sleep` are safe however late they arrive.
- Nothing is authenticated, so use it on a network that you trust.

## The config file

| Field | Meaning |
|-|-|
| `max_faulty` | How many clocks may be wrong at once. It has to be less than half of them |
| `max_drift_ppm` | How far a second on the server's monotonic clock, or a waiting caller's, may be from a true one, in µs. At most 100,000 |
| `poll_ms` | The pause between one clock's samples, 1,000 by default |
| `max_age_ms` | A clock counts as silent once its latest sample is older than this, 10,000 by default |
| `clocks` | 1 to 32 clocks, each with a `name` and the `error_us` that it says it's within |

A simulated clock reads the host's wall clock, which stands for the true time. It may have an
`offset_us`, a `jitter_us`, a `delay_ms` and `faults`. A fault lasts from `from_s` until `until_s`
after the server starts (by default, always), and its `effect` is `"silent"`, `{"jump_us": N}` or
`{"drift_ppm": N}`.

## What's proved, and what's only tested

"The limits hold" means that at most `max_faulty` of the samples in use were wrong when they were
read, or have been spoiled since by drift beyond `max_drift_ppm`.

**Proved,** from the stored samples to the answer:

- While the limits hold, the range contains the true time, and an instant that's said to have
  passed has. So has one that you waited for as long as you were told, on a clock within the limit.
- While the limits hold, a right clock with a fresh sample counts as used, and if most clocks are
  like that, the server is synchronized.
- Two ranges are put in order exactly when they share no instant.

**Proved,** of the vote among the widened samples:

- There's a range exactly when a majority support an instant that at most `max_faulty` contradict.
  It's the narrowest that has every instant which so few contradict.
- A clock is excluded if more than half of the clocks share no instant with it.

It's also proved that a datagram gets at most one reply, which goes to its sender and is at most
three times its size.

**Only tested:** reading requests and the config, writing replies and naming the clocks in them,
the simulated clocks, polling and timing the samples, dropping old ones, widening them no more than
is needed, and that a reply is never answered. test/run.py runs the built server with 32 clocks, 15
of them lying, and 16 callers at once.

**Checked at run time:** that no sample is newer than the request that uses it, and that arithmetic
doesn't overflow. Either would drop that request, and not give a wrong answer.
