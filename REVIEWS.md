# Reviews

## 2027-01-09, at 9ea9ec9: no bug found

### What I tried

All of it was on the built server, over loopback.

- 200,000 random `link`, `unlink`, `stamp`, `compare` and `names` requests against a model written
  apart from the code, at the ends of the protocol's times, of a link's reach and of the drift, and
  with many ties. Every reply matched.
- 24 random configs of 1 to 32 clocks, with liars, silence, delay and no error or drift to spare.
  About 1.2 million ranges, and the stamps and waits among them, agreed with the host's clock.
- Odd datagrams (empty, NULs, two lines, 1,200 and 1,201 bytes, huge or signed numbers), callers
  that vanish, and about 40 odd, extreme or cut-off configs, also through a link and a pipe.
- 16 callers racing for 64 names, eight example gateways recovering from `full` at once, repeats, a
  restart, every name full (11 MB), the longest list (3,366 bytes), and README.md's own session.

I didn't try a real network, or suspending the host or stepping its clock.

### For the owner to decide

These follow from rules or gaps that README.md or NOTES.md names, so I don't count them as bugs. I
saw each one, and each could hurt a user. The worst come first.

1. **The example's recovery from `full` can wipe every live gateway's links.** I linked 64 live
   names, and kept the clock silent for 613 s. Their links outlasted the outage. Then a 65th gateway
   ran examples/gateway.py before they had linked again. It unlinked all 64, said nothing, and
   exited with 0, and a reading that had a stamp just before got `unknown`. It did the same with no
   outage, while the only clock was an hour ahead. Should it unlink only as many names as it needs,
   or first give the live ones time to link again?
2. **A stranger can change a gateway's stamps with no warning.** From another socket, `names` showed
   `gw`. After `unlink gw` and one false link, its stamp moved back by 60 s, with no `conflict`.
   Since `names`, a random name no longer keeps others out. Is a trusted network enough?
3. **A name that's kept across a restart of its clock gives a wrong stamp.** A reading like one from
   before the restart got the old time, with no warning. Only the gateway's routine prevents that.
4. **Two liars that take turns beat `max_faulty` 1.** Of three clocks, `a` was an hour ahead for 1 s
   and fell silent, and `b` told the same lie from 5 s. At 6 s the range was an hour ahead, the right
   clock was excluded, and `passed` said `yes` for an instant 50 minutes in the future.
5. **One caller can shut out the rest.** In a flood of the largest `stamp`, or of `names`, from two
   processes, another caller got at most 10 replies to over 2,100 `now`s in 4.5 s. Those were ranges,
   and the server recovered once the flood ended.
6. **`full` can outlast the recovery.** After 64 crashes within ten minutes, the example still stops
   with "no room". A dead name also looks live if a link's LATEST is in the future, and a true link
   can do that. With one of three clocks silent, and another that states an hour's error, TIME was
   an hour ahead.
7. **`names` at 400 bytes, as the ticket asks, gets `pad 1200`** from 29 of the example's names on.
   That's the open question in NOTES.md.
8. **Smaller ones, none of which gives a false time:**
   - `passed` said `no` just after `yes` in 162 of 500 tries, with one clock of 5 ms jitter.
   - A config with `delay_ms` 300, `poll_ms` 100 and `max_age_ms` 500 is accepted, and leaves the
     server unsynchronized about half of the time.
   - A late copy of a `link` brings an unlinked name back, and takes one of the 64 places.

I also noticed that with the server down, the example ends in a `ConnectionRefusedError` traceback.
It doesn't ask again, or say "the server doesn't answer".
