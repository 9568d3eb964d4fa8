// Tunes use only a piano's white keys, so that anyone can pick one out, and so that a pinned note
// still belongs when the chords change.

pub const highest_pitch = 28

// A white key, counted up from C2 to C6.
pub type Pitch = Int where 0 <= it <= highest_pitch

pub const middle_c: Pitch = 14

const letters = ["C", "D", "E", "F", "G", "A", "B"]
const semitones_above_c = [0, 2, 4, 5, 7, 9, 11]

pub fn letter(pitch: Pitch) -> Str { letters[pitch % 7] }

pub fn pitch_name(pitch: Pitch) -> Text { "{letter(pitch)}{2 + pitch / 7}" }

// MIDI counts semitones, with middle C at 60.
pub fn midi_number(pitch: Pitch) -> Int { 36 + 12 * (pitch / 7) + semitones_above_c[pitch % 7] }

pub fn semitones_between(a: Pitch, b: Pitch) -> Int { (midi_number(a) - midi_number(b)).abs() }

pub fn frequency(pitch: Pitch) -> F64 { 440.0 * 2.0.pow(F64(midi_number(pitch) - 69) / 12.0) }

// The rules compare pitches by their keys, which is the same as comparing them by ear.
claim every a: Pitch {
  every b: Pitch { (a < b) == (midi_number(a) < midi_number(b)) }
}

expect pitch_name(middle_c) == "C4" and midi_number(middle_c) == 60
expect pitch_name(19) == "A4" and frequency(19) == 440.0 and frequency(12) == 220.0

expect [14, 15, 16, 17, 18, 19, 20].map(key => semitones_between(key + 1, key))
  == [2, 2, 1, 2, 2, 2, 1]
