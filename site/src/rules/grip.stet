// A note that the pen has taken hold of, to move it up or down.
import ./limits { Limits }
import ./line { max_height }
import ./note { Note }
import ./pitch { Pitch }
import ./song { Outcome, Song }
import ./touch_up { touch_up }

// A height that may be outside the sky, since a note can be pulled down from a press on the lowest
// row. At either end of this, any note has long since stopped.
pub const lowest_altitude = -2 * max_height
pub const highest_altitude = 3 * max_height
pub type Altitude = Int where lowest_altitude <= it <= highest_altitude

pub data Grip { note: Note, from: Altitude, to: Altitude }

// The note moves by as many rows as the pen has, to the nearest, and stops at the range's ends.
pub fn Grip.pitch(self, limits: Limits) -> Pitch {
  claim limits.low <= result <= limits.high
  claim if @to == @from and limits.low <= @note.pitch <= limits.high { result == @note.pitch }
  claim every other in limits.low..=limits.high { @miss(result, limits) <= @miss(other, limits) }

  rows = (2 * (@to - @from) * (limits.high - limits.low) + max_height).floor_div(2 * max_height)
  (@note.pitch + rows).clamp(limits.low, limits.high)
}

// How far a move to this pitch is from the pen's own move, in thousandths of a row.
spec fn Grip.miss(self, pitch: Int, limits: Limits) -> Int {
  ((pitch - @note.pitch) * max_height - (@to - @from) * (limits.high - limits.low)).abs()
}

// What lifting the pen now would do, or none if the song no longer has the note.
pub fn Grip.applied_to(self, song: Song) -> Outcome? {
  claim (result is none) == not song.tune.notes.has(@note)
  claim every index, note in song.tune.notes {
    if note == @note {
      result == touch_up(song, index, :move(@pitch(song.tune.limits)))
    }
  }

  index = try song.tune.notes.find(@note)
  touch_up(song, index, :move(@pitch(song.tune.limits)))
}

test "a held note goes to the nearest row, and no farther than the range" {
  // These eleven rows are 100 apart.
  limits = Limits { low: 10, high: 20, leap: :fifth }
  note = Note { start: 0, length: :quarter, pitch: 15 }
  reached = [-2000, -151, -51, -49, 0, 49, 51, 149, 3000].map(to => {
    Grip { note, from: 0, to }.pitch(limits)
  })

  expect reached == [10, 13, 14, 15, 15, 15, 16, 16, 20]
}
