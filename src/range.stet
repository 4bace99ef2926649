// Ranges of possible times, and what can be said for certain about their order.

// Both ends are in microseconds since 1970 (UTC), and both belong to the range.
pub data Range { earliest: Int, latest: Int } where earliest <= latest

// The true time doesn't move in whole microseconds, so claims count it in picoseconds.
pub const picos_per_micro = 1_000_000

pub spec fn Range.contains(self, picos: Int) -> Bool {
  @earliest * picos_per_micro <= picos <= @latest * picos_per_micro
}

pub type Order = before | after | overlap

pub fn Range.order(self, other: Range) -> Order {
  // Two ranges are put in order exactly when they share no instant.
  claim (result is :overlap) == (max(@earliest, other.earliest) <= min(@latest, other.latest))

  // Wherever in their ranges two events happened, they're never put in the wrong order.
  claim every mine: Int, theirs: Int {
    if @contains(mine) and other.contains(theirs) {
      (result is not :before or mine < theirs) and (result is not :after or mine > theirs)
    }
  }

  if @latest < other.earliest { return :before }
  if other.latest < @earliest { return :after }
  :overlap
}
