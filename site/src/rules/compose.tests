import ./helpers { can_be_sung }
import ./limits { Leap }
import ./line { empty_line }
import ./note { Length }

// With so few heights and keys, lines are often level and pins often only just within reach.
type Level = lifted | low | middle | high
type Key = Int where 14 <= it <= 20
type Place = Int where 0 <= it < 4
data Pin { place: Place, is_long: Bool, pitch: Key }

// Three short stretches: one opens the tune, one crosses a bar line, and one ends in the last bar.
const stretches = [0, 30, 59]

fn small_line(levels: [[Level; 4]; 3], steepness: Int, pins: [Note]) -> Line {
  var drawn = empty_line
  for i, start in stretches {
    for place, level in levels[i] {
      is_pinned = pins.any(it => it.covers(start + place))
      if level != :lifted or is_pinned { drawn[start + place] = steepness * Int(level) }
    }
  }

  drawn
}

fn pinned_in(stretch: Int, pin: Pin) -> Note {
  start = stretches[stretch] + pin.place
  length: Length = if pin.is_long and pin.place % 2 == 0 { :quarter } else { :eighth }
  Note { start, length, pitch: pin.pitch, is_pinned: true }
}

test "a line is refused just when no rhythm and pitches could sing it" (
  levels: [[Level; 4]; 3],
  wanted: [Pin; 3],
  covers_repeat: Bool,
  manner: Style,
) {
  set_time_limit(120s)
  pins = each([0, 1, 2], [0, 1], [1, 2]).map(i => pinned_in(i, wanted[i]))
  within = Limits { low: 14, high: each(19, 20), leap: each(Leap.step, Leap.third), covers_repeat }

  // A gentle line gets long notes at first, which may be too few to reach a pin.
  drawn = small_line(levels, each(1, 300), pins)
  match compose(within, drawn, manner, pins) {
    some(_) => expect can_be_sung(within, drawn, pins)
    none => expect not can_be_sung(within, drawn, pins)
  }
}
