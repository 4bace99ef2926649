# Notes

## Open questions about the spec

- **Over what stretch of time does the limit on faulty sources count?** Here, over `max_age_ms`.
  With `max_faulty` 1, a clock that lies and falls silent, and another that tells the same lie five
  seconds later, outvote a right third one, and the range is wrong. "At once" can't be promised,
  since the clocks are read at different moments. Dropping a sample as soon as a poll fails would
  shorten the stretch to about one poll, but the server could no longer ride out a short silence.
- **How many sources are "enough"?** Here, more than half of all the configured clocks have to
  agree on some instant, and no more than `max_faulty` clocks may contradict that instant.
- **Is a silent clock a faulty one?** Not here. The clocks that are left may still include
  `max_faulty` liars, so silence widens the range, and never makes it wrong.
- **What is the true time, when the references are simulated?** Here it's the host's wall clock.
  The server itself ages its samples by the monotonic clock alone.
- **Should the server notice that its host was suspended, or its wall clock stepped?** It doesn't.
  Either breaks the limit on drift, so answers can be wrong until the clocks answer again, or for up
  to `max_age_ms` if they're silent. It could compare the two host clocks and drop its samples, but
  that would be peeking at what stands for the true time.
- **Should a config be refused if a right clock's samples can expire between polls?** It isn't, so
  that slow clocks can be simulated. Unless `max_age_ms` is a few milliseconds more than `poll_ms`
  plus twice its `delay_ms`, a clock is silent for part or all of each round.

## Rules that must always hold

1. The range contains the true time, as long as the limits on drift and on faulty clocks hold.
2. Without enough agreement, I'm told that the server is unsynchronized, and I get no time. With
   it, I get a range.
3. A clock that the majority contradicts is excluded. While the limits hold, a right one never is.
4. Two ranges that overlap, even at one instant, are never put in order.
5. While the limits hold, an instant that I'm told has passed really has, and so has one for which
   I've waited as long as I was told to.
6. Nobody can use the server to flood someone else: a reply is at most three times the size of its
   request, and a reply is never answered.

## Other rules

- Each answer comes from the latest samples alone. So `earliest` can move back, and `passed` can say
  `no` after a `yes` or after a finished wait, though the instant has passed. Remembering the highest
  `earliest` would make one breach of the limits outlast its cause.
- A clock that's contradicted by more than `max_faulty` others is excluded, even if those aren't a
  majority. It's used again as soon as its sample agrees, which widening alone can bring about.
- A clock that falls silent keeps its last sample, right or wrong, until that's too old. A sample's
  age counts from when it was asked for.
- A simulated clock is silent while its faults take it more than 10,000 years from 1970.
- No caller is limited, so a flood of requests crowds out other callers' datagrams. Polling goes on.
- A datagram gets no reply if it's too long, isn't UTF-8, or has a bad ID or an unknown command.
- The server saves nothing. It exits with 0 on SIGTERM, 2 for a bad option or config, and 1 if it
  can't listen.
