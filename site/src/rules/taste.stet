// What makes one melody better than another, as costs. These only choose among the melodies that
// keep the rules, so they can be tuned freely.
import ./chord { Chord }
import ./line { slots_per_bar }
import ./pitch { Pitch, semitones_between }
import ./rhythm { Span }
import ./variation { Variation, whim }

pub type Ending = no | phrase | tune

// What one note would like to be.
pub data Wish {
  span: Span,
  // Where the line is, in hundredths of a key.
  aim: Int,
  chord: Chord,
  follows_breath: Bool = false,
  ending: Ending = :no,
  // The pitch that it had before a change elsewhere, and would rather keep.
  was: Pitch? = none,
  variation: Variation = 0,
}

pub fn pitch_cost(wish: Wish, pitch: Pitch) -> Int {
  miss = pitch * 100 - wish.aim
  var cost = miss * miss / 100 + whim(wish.variation, wish.span.start * 29 + pitch, 45)
  if not wish.chord.has(pitch) { cost += clash_cost(wish) }
  if wish.ending == :tune and pitch % 7 != wish.chord.root { cost += 150 }
  if wish.was is some(before) and before != pitch { cost += 160 }
  cost
}

// A note from outside the chord stands out on a strong beat, when it's long, or at an ending.
fn clash_cost(wish: Wish) -> Int {
  beat_cost = match wish.span.start % slots_per_bar {
    0 => 260
    4 => 180
    2 | 6 => 25
    else => 0
  }

  beat_cost + 10 * wish.span.length.slots.pow(2) + if wish.ending == :no { 0 } else { 200 }
}

pub fn step_cost(before: Wish, from: Pitch, after: Wish, to: Pitch) -> Int {
  keys = (to - from).abs()
  if after.follows_breath { return 4 * keys }

  // A repeated note is dull where the line is on the move.
  if keys == 0 { return (after.aim - before.aim).abs() }
  if keys == 1 { return 0 }

  // A leap is easiest to sing between the notes of a chord, and hardest across a tritone.
  var cost = 20 * (keys - 1)
  if not before.chord.has(from) { cost += 50 }
  if not after.chord.has(to) { cost += 35 }
  if semitones_between(from, to) == 6 { cost += 250 }
  cost
}
