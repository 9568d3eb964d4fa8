import ./pitch { Pitch, letter, midi_number }

// The major and minor chords of the white keys. A root is counted in keys above C.
pub table Chord | root: Pitch | symbol: Str | label: Str {
  c             | 0           | "C"         | "C major"
  d_minor       | 1           | "Dm"        | "D minor"
  e_minor       | 2           | "Em"        | "E minor"
  f             | 3           | "F"         | "F major"
  g             | 4           | "G"         | "G major"
  a_minor       | 5           | "Am"        | "A minor"
}

pub fn Chord.has(self, pitch: Pitch) -> Bool {
  // By ear, a chord is its root, its major or minor third and its fifth, in any octave.
  spec above_root = (midi_number(pitch) - midi_number(@root)).floor_mod(12)
  spec third = if self is :c | :f | :g { 4 } else { 3 }
  claim result == (above_root == 0 or above_root == third or above_root == 7)

  (pitch - @root).floor_mod(7) is 0 | 2 | 4
}

pub fn Chord.spelling(self) -> Text { [0, 2, 4].map(keys => letter(@root + keys)).join(" ") }

expect Chord.g.spelling() == "G B D"
expect [14, 15, 16, 17, 18, 19, 20].filter(key => Chord.a_minor.has(key)) == [14, 16, 19]
