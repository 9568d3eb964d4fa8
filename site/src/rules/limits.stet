// What the singer can manage: a range, and a largest leap.
import ./pitch { Pitch, semitones_between }

pub table Leap | semitones: Int | label: Str {
  step         | 2              | "a step"
  third        | 4              | "a third"
  fourth       | 5              | "a fourth"
  fifth        | 7              | "a fifth"
  sixth        | 9              | "a sixth"
  octave       | 12             | "an octave"
}

pub fn Leap.allows(self, from: Pitch, to: Pitch) -> Bool {
  semitones_between(from, to) <= @semitones
}

pub data Limits {
  low: Pitch,
  high: Pitch,
  leap: Leap,
  // Whether the leap limit also covers the way from the last note back to the first.
  covers_repeat: Bool = true,
} where low <= high

pub fn Limits.pitches(self) -> List<Pitch> {
  List.filled_by(@high - @low + 1, i => Pitch(@low + i))
}

// Each voice's comfortable notes, which stop short of a trained singer's.
pub table Voice | label: Str | low: Pitch | high: Pitch {
  child         | "Child"    | 14         | 22
  soprano       | "Soprano"  | 14         | 26
  mezzo         | "Mezzo"    | 12         | 23
  alto          | "Alto"     | 10         | 21
  tenor         | "Tenor"    | 7          | 18
  baritone      | "Baritone" | 5          | 16
  bass          | "Bass"     | 3          | 14
}

pub fn Limits.voice(self) -> Voice? {
  Voice.all.first_where(it => it.low == @low and it.high == @high)
}

// From middle C, the leaps reach up to D, E, F, G, A and the next C.
expect Leap.all.map(leap => [15, 16, 17, 18, 19, 20, 21, 22].count(to => leap.allows(14, to)))
  == [1, 2, 3, 4, 5, 7]
