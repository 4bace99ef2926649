// Ranges of possible times, and what can be said for certain about their order.

// In microseconds since 1970 (UTC). There's room for any clock's report, however far it's widened.
pub type End = Int where -(1 << 60) <= it <= 1 << 60

// In microseconds, from 1970 to the end of the year 9999. Today's time in nanoseconds is too large.
pub type Instant = Int where 0 <= it <= 253_402_300_799_999_999

// Both ends belong to the range.
pub data Range { earliest: End, latest: End } where earliest <= latest

pub const picos_per_micro = 1_000_000

// The true time doesn't move in whole microseconds, so claims count it in picoseconds. Today's
// count needs more than 64 bits, so a claim about `every time: Int` would leave it out.
pub spec data FineTime { picos: Int }

pub spec fn fine(micros: Int) -> FineTime { FineTime { picos: micros * picos_per_micro } }

pub spec fn Range.contains(self, time: FineTime) -> Bool {
  @earliest * picos_per_micro <= time.picos <= @latest * picos_per_micro
}

pub fn Range.has(self, instant: Int) -> Bool { @earliest <= instant <= @latest }

pub type Order = before | after | overlap

pub fn Range.order(self, other: Range) -> Order {
  // Two ranges are put in order exactly when they share no instant.
  claim (result is :overlap) == (max(@earliest, other.earliest) <= min(@latest, other.latest))

  // Wherever in their ranges two events happened, they're never put in the wrong order.
  claim every mine: FineTime, theirs: FineTime {
    if @contains(mine) and other.contains(theirs) {
      (result is not :before or mine.picos < theirs.picos)
        and (result is not :after or mine.picos > theirs.picos)
    }
  }

  if @latest < other.earliest { return :before }
  if other.latest < @earliest { return :after }
  :overlap
}
