import ./chord { Chord }
import ./pitch { midi_number }
import ./rhythm { Span }

type Key = Int where 14 <= it <= 19
data Sample { lowest: Key, aim: Key, may_rise: Bool, may_fall: Bool, chord: Chord }

fn spot_of(sample: Sample, start: Int) -> Spot {
  Spot {
    choices: List.filled_by(3, i => Pitch(sample.lowest + i)),
    may_rise: sample.may_rise,
    may_fall: sample.may_fall,
    wish: Wish {
      span: Span { start, length: :quarter },
      aim: sample.aim * 100,
      chord: sample.chord,
    },
  }
}

fn every_melody(spots: [Spot]) -> List<List<Pitch>> {
  var melodies: List<List<Pitch>> = [[]]
  for spot in spots {
    melodies = melodies.flat_map(start => spot.choices.map(next => start + [next]))
  }

  melodies
}

// A melody's cost, or none if it breaks a rule.
fn judge(melody: [Pitch], spots: [Spot], leap: Leap, is_loop: Bool) -> Int? {
  numbers = melody.map(midi_number)
  if is_loop and (numbers[0] - numbers[numbers.size - 1]).abs() > leap.semitones { return none }
  var total = 0
  for i, spot in spots {
    if not spot.choices.has(melody[i]) { return none }
    total += pitch_cost(spot.wish, melody[i])
    if i == 0 { continue }
    rise = numbers[i] - numbers[i - 1]
    if rise.abs() > leap.semitones { return none }
    if (rise > 0 and not spot.may_rise) or (rise < 0 and not spot.may_fall) { return none }
    total += step_cost(spots[i - 1].wish, melody[i - 1], spot.wish, melody[i])
  }

  total
}

test "the search does as well as trying every melody" (
  samples: [Sample; 4],
  leap: Leap,
  is_loop: Bool,
) {
  spots = List.filled_by(each(1..=4), i => spot_of(samples[i], 2 * i))
  least = every_melody(spots).filter_map(melody => judge(melody, spots, leap, is_loop)).min()
  match best_pitches(spots, leap, is_loop) {
    some(found) => expect least is not none and judge(found, spots, leap, is_loop) == least
    none => expect least is none
  }
}

test "a chord note wins on a strong beat, and the nearest note off the beat" {
  over_d = Sample { lowest: 14, aim: 15, may_rise: true, may_fall: true, chord: :f }
  expect best_pitches([spot_of(over_d, each(0, 4))], :fifth, false) == [14]
  expect best_pitches([spot_of(over_d, each(1, 2))], :fifth, false) == [15]
}

expect best_pitches([], :step, true) == []
