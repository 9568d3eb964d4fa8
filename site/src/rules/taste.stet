// What makes one melody better than another, as costs. These only choose among the melodies that
// keep the rules, so they can be tuned freely, as long as the claims at the end still hold.
import ./chord { Chord }
import ./line { slots_per_bar }
import ./pitch { Pitch, highest_pitch, semitones_between }
import ./rhythm { Span }
import ./variation { Variation, whim }

pub type Ending = no | phrase | tune

// Where the line is, in hundredths of a key.
pub type Aim = Int where 0 <= it <= 100 * highest_pitch

// What one note would like to be.
pub data Wish {
  span: Span,
  aim: Aim,
  chord: Chord,
  follows_breath: Bool = false,
  ending: Ending = :no,
  // The pitch that it had before a change elsewhere, and would rather keep.
  was: Pitch? = none,
  variation: Variation = 0,
}

pub fn pitch_cost(wish: Wish, pitch: Pitch) -> Int {
  var cost = miss_cost(wish, pitch) + whim(wish.variation, wish.span.start * 29 + pitch, 45)
  if not wish.chord.has(pitch) { cost += clash_cost(wish) }
  if wish.ending == :tune and pitch % 7 != wish.chord.root { cost += 150 }
  if wish.was is some(before) and before != pitch { cost += 160 }
  cost
}

fn miss_cost(wish: Wish, pitch: Pitch) -> Int {
  miss = pitch * 100 - wish.aim
  miss * miss / 100
}

// A note from outside the chord stands out on a strong beat, when it's long, or at an ending.
fn clash_cost(wish: Wish) -> Int {
  beat_cost = match wish.span.start % slots_per_bar {
    0 => 260
    4 => 180
    2 | 6 => 25
    else => 0
  }

  beat_cost + 10 * wish.span.length.slots.pow(2) + if wish.ending == :no { 0 } else { 200 }
}

pub fn step_cost(before: Wish, from: Pitch, after: Wish, to: Pitch) -> Int {
  keys = (to - from).abs()
  if after.follows_breath { return 4 * keys }

  // A repeated note is dull where the line is on the move.
  if keys == 0 { return (after.aim - before.aim).abs() }
  if keys == 1 { return 0 }

  // A leap is easiest to sing between the notes of a chord, and hardest across a tritone.
  var cost = 20 * (keys - 1)
  if not before.chord.has(from) { cost += 50 }
  if not after.chord.has(to) { cost += 35 }
  if semitones_between(from, to) == 6 { cost += 250 }
  cost
}

// The first and third beats of a bar.
spec fn is_strong(span: Span) -> Bool { span.start % 4 == 0 }

spec fn distance(wish: Wish, pitch: Pitch) -> Int { (100 * pitch - wish.aim).abs() }

// A note that's kept from before a change would also rather stay, which these leave out.
pub proof fn strong_beats_favor_the_chord(wish: Wish, inside: Pitch, outside: Pitch) {
  require is_strong(wish.span) and wish.was != outside
  require wish.chord.has(inside) and not wish.chord.has(outside)

  // In every take, a chord note beats any other that's no nearer the line.
  claim if distance(wish, inside) <= distance(wish, outside) {
    pitch_cost(wish, inside) < pitch_cost(wish, outside)
  }

  // If it's within a key of the line, it even beats one that's right on the line.
  claim if distance(wish, inside) < 100 { pitch_cost(wish, inside) < pitch_cost(wish, outside) }

  nearer_misses_less(wish, inside, outside)
}

proof fn nearer_misses_less(wish: Wish, near: Pitch, far: Pitch) {
  claim if distance(wish, near) <= distance(wish, far) {
    miss_cost(wish, near) <= miss_cost(wish, far)
  }

  claim if distance(wish, near) < 100 { miss_cost(wish, near) < 100 }
  claim miss_cost(wish, far) >= 0
}

pub proof fn small_steps_are_favored(
  before: Wish,
  from: Pitch,
  after: Wish,
  near: Pitch,
  far: Pitch,
) {
  require 0 < (near - from).abs() < (far - from).abs()

  // A step to the next key beats any leap, and a smaller leap to a chord note beats a larger one.
  claim if (near - from).abs() == 1
      or (after.chord.has(near) and semitones_between(from, near) != 6) {
    step_cost(before, from, after, near) < step_cost(before, from, after, far)
  }
}
