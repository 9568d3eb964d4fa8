// A note's row in the sky, which is where the keyboard's pen sits.
import ./limits { Limits }
import ./line { Height, max_height }
import ./pitch { Pitch }

pub data Row { limits: Limits, pitch: Pitch } where limits.low <= pitch <= limits.high

// The middle row, or the upper of the two middle ones.
pub fn Row.middle(limits: Limits) -> Row {
  claim result.limits == limits
  claim (result.pitch - limits.low) - (limits.high - result.pitch) is 0 | 1

  Row { limits, pitch: (limits.low + limits.high + 1) / 2 }
}

// It stops at the ends of the range.
pub fn Row.moved(self, keys: Int) -> Row {
  Row { limits: @limits, pitch: (@pitch + keys).clamp(@limits.low, @limits.high) }
}

pub fn Row.height(self) -> Height {
  (above, out_of) = @share()
  max_height * above / out_of
}

pub spec fn is_on_row(height: Height, pitch: Pitch, limits: Limits) -> Bool {
  if limits.low == limits.high { return height == max_height / 2 }
  height == max_height * (pitch - limits.low) / (limits.high - limits.low)
}

// The row of another range that's nearest this one's place in the sky, or the upper on a tie.
pub fn Row.nearest_in(self, limits: Limits) -> Row {
  claim result.limits == limits
  claim if limits == @limits { result == self }
  claim every other in limits.low..=limits.high {
    (chosen, passed) = (@gap_to(result.pitch, limits), @gap_to(other, limits))
    chosen < passed or (chosen == passed and other <= result.pitch)
  }

  (above, out_of) = @share()
  keys = (2 * above * (limits.high - limits.low) + out_of) / (2 * out_of)
  Row { limits, pitch: limits.low + keys }
}

// How far up the sky the row is, as a fraction, since a rounded height would hide a tie. A range
// of one note has its row halfway up.
fn Row.share(self) -> (Int, Int) {
  if @limits.low == @limits.high { return (1, 2) }
  (@pitch - @limits.low, @limits.high - @limits.low)
}

// The distance to a row of another range, in a unit that's the same for all of that range's rows.
spec fn Row.gap_to(self, pitch: Int, limits: Limits) -> Int {
  (above, out_of) = @share()
  ((pitch - limits.low) * out_of - above * (limits.high - limits.low)).abs()
}
