# Notes

## Open questions about the spec

None.

## Rules that must always hold

1. While the limits on drift and on faulty clocks hold, the range contains the true time. An instant
   that I'm told has passed really has, and so has one for which I've waited as long as I was told.
2. Without enough agreement, I'm told that the server is unsynchronized, and I get no time, stamp or
   comparison of stamps. With it, I get a range.
3. A clock that the majority contradicts is excluded. While the limits hold, a right one never is.
4. Two ranges or stamps that overlap, even at one instant, are never put in order.
5. Nobody can use the server to flood someone else: a reply is at most three times the size of its
   request, and a reply is never answered.
6. While my links are true and my clock keeps within `max_drift_ppm`, a stamp contains the true time
   of its event, and `compare` never puts two events the wrong way round.
7. Once I'm told `linked`, every later request sees that link while it's kept. A stamp's range
   depends only on its name's kept links, in whatever order they came. No link changes another
   name's stamps, or what `now`, `passed` and `wait` say.
8. A list of names has each kept name exactly once, with its own TIME, and has no other name. It's
   never paged or cut short, and asking for it changes nothing.
9. The example never unlinks another gateway's name whose TIME changed while it watched, and stops
   unlinking once it has room.
10. The example exits with 0 only if every order got a range and every comparison an answer, from
    replies to its own requests.

## Other rules

The clocks:

- A silent clock isn't a faulty one. The clocks that are left may still include `max_faulty` liars,
  so silence widens the range, and never makes it wrong.
- A clock that's contradicted by more than `max_faulty` others is excluded, even if those aren't a
  majority. It's used again as soon as its sample agrees, which widening alone can bring about.
- A sample's age counts from when it was asked for, by the monotonic clock alone. So the server
  doesn't notice that its host was suspended, or its wall clock stepped. Either breaks the limit on
  drift, so answers can be wrong until the clocks answer again, or for up to `max_age_ms` if they're
  silent.
- A config is accepted even if a right clock's samples can expire between polls, so that slow clocks
  can be simulated. A clock is silent for part or all of each round unless `max_age_ms` covers
  `poll_ms`, twice its `delay_ms`, and however late the host wakes the server. That grows with
  `poll_ms`, and no fixed margin is sure to cover it. With `poll_ms` 60,000 and `max_age_ms` 60,010,
  an idle server is often unsynchronized at 60.02 s.
- Each answer about the present comes from the latest samples alone. So `earliest` can move back,
  and `passed` can say `no` after a `yes` or after a finished wait, though the instant has passed.
  Remembering the highest `earliest` would make one breach of the limits outlast its cause.
- A simulated clock is silent while its faults take it more than 10,000 years from 1970.

Links and names:

- Only the stamp itself has to be within the protocol's times, and not what each link allows. Links
  that share no instant are a `conflict` wherever they lie.
- A link is a repeat if its name and its four numbers are those of a kept one. One that comes again
  after it was dropped or unlinked is new, so a late copy can bring an unlinked name back.
- A name never expires, and its TIME is only what its links say. So a false link that's far in the
  future makes a dead name look live for as long as that link is kept.

The server:

- No caller is limited, so a flood of requests crowds out other callers' datagrams. Polling goes on.
- A datagram gets no reply if it's too long, isn't UTF-8, or has a bad ID or an unknown command.
- It exits with 0 on SIGTERM, 2 for a bad option or config, and 1 if it can't listen.

The example:

- It takes a name for old only if it's over ten minutes behind the EARLIEST of every range that it
  got, from the refused link's to the watch's last.
- Each of its three questions may get `unknown` once. It then links and asks them all again, so that
  its five lines agree with each other, and it prints all five or none. If a reply has both
  `conflict` and `unknown`, it reports the conflict, and doesn't link again.
- It tries to unlink its own name as it ends, even after a conflict, since it will ask for no more
  stamps. It tries just once if the server has stopped answering. If only that `unlink` goes
  unanswered, it has printed its lines, and exits with 1.
