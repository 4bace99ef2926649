# Reviews

## 2027-01-09, at 9ea9ec9: no bug found

### What I tried

All of it was on the built server, over loopback.

- 200,000 random `link`, `unlink`, `stamp`, `compare` and `names` requests against a model written
  apart from the code, at the ends of the protocol's times, of a link's reach and of the drift, and
  with many ties. Every reply matched.
- 24 random configs of 1 to 32 clocks, with liars, silence, delay and no error or drift to spare.
  About 1.2 million ranges, and the stamps and waits among them, agreed with the host's clock.
- Odd datagrams (empty, NULs, two lines, 1,200 and 1,201 bytes, huge or signed numbers), callers
  that vanish, and about 40 odd, extreme or cut-off configs, also through a link and a pipe.
- 16 callers racing for 64 names, eight example gateways recovering from `full` at once, repeats, a
  restart, every name full (11 MB), the longest list (3,366 bytes), and README.md's own session.

I didn't try a real network, or suspending the host or stepping its clock.

### For the owner to decide

These follow from rules or gaps that README.md or NOTES.md names, so I don't count them as bugs. I
saw each one, and each could hurt a user. The worst come first.

1. **The example's recovery from `full` can wipe every live gateway's links.** I linked 64 live
   names, and kept the clock silent for 613 s. Their links outlasted the outage. Then a 65th gateway
   ran examples/gateway.py before they had linked again. It unlinked all 64, said nothing, and
   exited with 0, and a reading that had a stamp just before got `unknown`. It did the same with no
   outage, while the only clock was an hour ahead. Should it unlink only as many names as it needs,
   or first give the live ones time to link again?
2. **A stranger can change a gateway's stamps with no warning.** From another socket, `names` showed
   `gw`. After `unlink gw` and one false link, its stamp moved back by 60 s, with no `conflict`.
   Since `names`, a random name no longer keeps others out. Is a trusted network enough?
3. **A name that's kept across a restart of its clock gives a wrong stamp.** A reading like one from
   before the restart got the old time, with no warning. Only the gateway's routine prevents that.
4. **Two liars that take turns beat `max_faulty` 1.** Of three clocks, `a` was an hour ahead for 1 s
   and fell silent, and `b` told the same lie from 5 s. At 6 s the range was an hour ahead, the right
   clock was excluded, and `passed` said `yes` for an instant 50 minutes in the future.
5. **One caller can shut out the rest.** In a flood of the largest `stamp`, or of `names`, from two
   processes, another caller got at most 10 replies to over 2,100 `now`s in 4.5 s. Those were ranges,
   and the server recovered once the flood ended.
6. **`full` can outlast the recovery.** After 64 crashes within ten minutes, the example still stops
   with "no room". A dead name also looks live if a link's LATEST is in the future, and a true link
   can do that. With one of three clocks silent, and another that states an hour's error, TIME was
   an hour ahead.
7. **`names` at 400 bytes, as the ticket asks, gets `pad 1200`** from 29 of the example's names on.
   That's the open question in NOTES.md.
8. **Smaller ones, none of which gives a false time:**
   - `passed` said `no` just after `yes` in 162 of 500 tries, with one clock of 5 ms jitter.
   - A config with `delay_ms` 300, `poll_ms` 100 and `max_age_ms` 500 is accepted, and leaves the
     server unsynchronized about half of the time.
   - A late copy of a `link` brings an unlinked name back, and takes one of the 64 places.

I also noticed that with the server down, the example ends in a `ConnectionRefusedError` traceback.
It doesn't ask again, or say "the server doesn't answer".

## 2027-01-09, at 2ae64ba: no bug found

### What I tried

I looked where the review above didn't, again on the built server over loopback.

- The vote, against a model written apart from the code: 300 random configs of up to 32 clocks,
  whose faults begin, overlap and end, often beyond the limits. All 2,100 answers matched in their
  range, their three lists, `passed` and `unsynchronized`. clocks.json ran for 100 s as README.md
  says.
- Polling during floods of six kinds, with `max_age_ms` 500. No range was wrong, no reply was
  `unsynchronized`, and SIGTERM ended a flooded server in 3 ms.
- Pausing the process 160 times, with requests queued and polls under way: no wrong range. Also other
  signals, a config overwritten while in use, and 31 odd configs, mostly in their faults and numbers.
- 120,000 requests sent in bursts of 60 without waiting, which all took effect in order. IPv6, and
  requests from port 0 and from the server's own port.
- 800,000 names linked and unlinked from 400,000 sockets. Memory stayed at 2.6 MB.
- The example, 200 times through a relay that loses, repeats and delays datagrams. Every stamp was
  true. Seven runs left their name behind, as point 8 above foresees.

I too didn't try a real network, or suspending the host or stepping its clock.

### For the owner to decide

I saw each of these. I don't count them as bugs, since they follow from what README.md or NOTES.md
says, need a coincidence that I had to force, or give no false time. The worst come first.

1. **Stamps stay wrong after the clocks have recovered.** Two of three clocks were 5 s ahead for
   13 s, with `max_faulty` 1, while a gateway linked once a second. At 27 s `now` used all three
   again, but events from the first 3 s were still stamped 5 s late, with no warning. Those from 4 s
   to 21 s got `conflict`, even those after the recovery. Only `unlink` removes a false link at
   once, and it takes the true ones too. Should the routine say what to do after `conflict`?
2. **The example can wipe live gateways' links with no outage and no wrong clock.** With `max_age_ms`
   an hour, the routine lets a gateway link once an hour. 605 s after 64 of them had linked, a 65th
   ran the example, which unlinked them all, and a reading that had a stamp got `unknown`. A name
   that had been quiet, and linked again between the example's `names` and `unlink`, lost that new
   link too. Should the routine say how often a name has to link to count as live?
3. **The example's IDs start from 0 in each run,** so it can take an earlier run's reply for its own.
   I forced two runs onto one local port, and gave the second late copies of the first one's `time`
   replies. Five of six tries got `conflict`. The other printed stamps that were 4.5 s early, with no
   warning. That's unlikely by chance, but a gateway with a fixed port might copy the example's IDs.
4. **Sending old links again can push out the recent ones.** After 8,192 links, one a second, I sent
   the first 4,096 again for an old event, as step 4 of the routine suggests. A reading from a second
   before the latest link then went from a stamp to `unknown`.
5. **Smaller ones, none of which gives a false time:**
   - NOTES.md's margin of "a few milliseconds" is too small for a long `poll_ms` on an idle server.
     With one right clock, `poll_ms` 120,000 and `max_age_ms` 120,050, a `now` at 120.07 s got
     `unsynchronized` in three of four runs. With `poll_ms` 9,000, a margin of 5 ms failed in two
     of four.
   - With five clocks, `max_faulty` 1 and two liars, the reply is just `unsynchronized silent=`.
     Three clocks agree, but nothing tells the operator which two don't.
   - After `unknown`, the example exits with 0 without linking again, though step 4 says to. It
     also can't reach an IPv6 address, or a server whose replies take 0.6 s.
