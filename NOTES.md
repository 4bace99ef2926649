# Notes

## Open questions about the spec

None.

## Rules that must always hold

1. The range contains the true time, as long as the limits on drift and on faulty clocks hold.
2. Without enough agreement, I'm told that the server is unsynchronized, and I get no time, stamp or
   comparison of stamps. With it, I get a range.
3. A clock that the majority contradicts is excluded. While the limits hold, a right one never is.
4. Two ranges or stamps that overlap, even at one instant, are never put in order.
5. While the limits hold, an instant that I'm told has passed really has, and so has one for which
   I've waited as long as I was told to.
6. Nobody can use the server to flood someone else: a reply is at most three times the size of its
   request, and a reply is never answered.
7. While my links are true and my clock keeps within `max_drift_ppm`, a stamp contains the true time
   of its event, and `compare` never puts two events the wrong way round.
8. A stamp's range depends only on that name's kept links, in whatever order they came. No link
   changes another name's stamps, or what `now`, `passed` and `wait` say.
9. Once I'm told `linked`, every later request sees that link while it's kept.
10. A list of names has each kept name exactly once, with its own TIME, and has no other name. It's
    never paged or cut short.
11. Asking for the list changes nothing.
12. The example never unlinks another gateway's name whose TIME changed while it watched, and stops
    unlinking once it has room.
13. The example exits with 0 only if every order got a range and every comparison an answer, from
    replies to its own requests.

## Other rules

- The limit on faulty clocks counts over any stretch of `max_age_ms`. With `max_faulty` 1, a clock
  that lies and falls silent, and another that tells the same lie five seconds later, outvote a
  right third one, and the range is wrong.
- There's enough agreement when more than half of all the configured clocks agree on some instant,
  and no more than `max_faulty` clocks contradict that instant.
- A silent clock isn't a faulty one. The clocks that are left may still include `max_faulty` liars,
  so silence widens the range, and never makes it wrong.
- The host's wall clock stands for the true time. The server itself ages its samples by the
  monotonic clock alone.
- The server doesn't notice that its host was suspended, or its wall clock stepped. Either breaks
  the limit on drift, so answers can be wrong until the clocks answer again, or for up to
  `max_age_ms` if they're silent.
- A config is accepted even if a right clock's samples can expire between polls, so that slow clocks
  can be simulated. Unless `max_age_ms` is a few milliseconds more than `poll_ms` plus twice its
  `delay_ms`, a clock is silent for part or all of each round.
- Each answer about the present comes from the latest samples alone. So `earliest` can move back,
  and `passed` can say `no` after a `yes` or after a finished wait, though the instant has passed.
  Remembering the highest `earliest` would make one breach of the limits outlast its cause.
- A clock that's contradicted by more than `max_faulty` others is excluded, even if those aren't a
  majority. It's used again as soon as its sample agrees, which widening alone can bring about.
- A clock that falls silent keeps its last sample, right or wrong, until that's too old. A sample's
  age counts from when it was asked for.
- A simulated clock is silent while its faults take it more than 10,000 years from 1970.
- Only the stamp itself has to be within the protocol's times, and not what each link allows. Links
  that share no instant are a `conflict` wherever they lie.
- A link is a repeat if its name and its four numbers are those of a kept one. One that comes again
  after it was dropped or unlinked is new, so a late copy can bring an unlinked name back.
- A name's TIME is only what its links say. So a false link that's far in the future makes a dead
  name look live for as long as that link is kept.
- A name never expires, and belongs to nobody: any caller may link to it or unlink it.
- No caller is limited, so a flood of requests crowds out other callers' datagrams. Polling goes on.
- A datagram gets no reply if it's too long, isn't UTF-8, or has a bad ID or an unknown command.
- The example takes a name for old only if it's over ten minutes behind the EARLIEST of every range
  that it got, from the refused link's to the watch's last.
- A `now` that's lost during the example's watch is asked again, and makes the watch that much
  longer. Only `unsynchronized`, or five seconds with no answer, ends it.
- When `compare` gets `unknown`, the example links and asks for the stamps again too, so that its
  five lines agree with each other. Each of its three questions may get `unknown` once.
- The example prints all five lines or none. If a reply has both `conflict` and `unknown`, it
  reports the conflict, and doesn't link again.
- The example tries to unlink its own name as it ends, even after a conflict, since it will ask for
  no more stamps. It tries just once if the server has stopped answering. If only that `unlink` goes
  unanswered, it has printed its lines, and exits with 1.
- The server saves nothing. It exits with 0 on SIGTERM, 2 for a bad option or config, and 1 if it
  can't listen.
