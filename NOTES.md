# Notes

## Open questions about the spec

- **How many sources are "enough"?** Here, more than half of all the configured clocks have to
  agree on some instant, and no more than `max_faulty` clocks may contradict that instant.
- **Is a silent clock a faulty one?** Not here. The clocks that are left may still include
  `max_faulty` liars, so silence widens the range, and never makes it wrong.
- **What is the true time, when the references are simulated?** Here it's the host's wall clock.
  The server itself ages its samples by the monotonic clock alone.

## Rules that must always hold

1. The range contains the true time, as long as the limits on drift and on faulty clocks hold.
2. Without enough agreement, I'm told that the server is unsynchronized, and I get no time. With
   it, I get a range.
3. A clock that the majority contradicts is excluded. While the limits hold, a right one never is.
4. Two ranges that overlap, even at one instant, are never put in order.
5. While the limits hold, an instant that I'm told has passed really has, and so has one for which
   I've waited as long as I was told to.
6. Nobody can use the server to flood someone else: a reply is at most three times the size of its
   request, and a reply is never answered.
