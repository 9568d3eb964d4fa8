// Musical signs, drawn by hand because few devices have a font for them. The staff's middle line
// is at y = 0, and its lines are 8 apart.
import ../rules/note { Length }

pub table Clef | middle_pitch: Int {
  treble       | 20
  bass         | 8
}

pub fn Clef.y_of(self, pitch: Int) -> Int { 4 * (@middle_pitch - pitch) }

pub view ClefSign(clef: Clef) {
  match clef {
    :treble => {
      <path
        class="curl"
        d="M-1 12C-7 9-4 1 2 1.5C11 2 11 16 1 16C-10 16-14 4-4-5C3-11 7-15 6-22C5-32-3-26-2-14L4 22C5 30-4 31-5 26"
      />
      <path class="swell" d="M-9 5C-8-3 2-8 5-16"/>
      <circle cx="-3" cy="24.5" r="2.8"/>
    }
    :bass => {
      <path class="curl" d="M-9-8C-10-18 7-19 7-7C7 2-2 8-10 12C-2 7 5 1 5-7C5-12 3-15 0-15"/>
      <circle cx="-6.5" cy="-8" r="3.2"/>
      <circle cx="11.5" cy="-12" r="1.5"/>
      <circle cx="11.5" cy="-4" r="1.5"/>
    }
  }
}

pub view Rest(length: Length) {
  match length {
    :whole => <rect class="whole-rest" x="65" y="-8" width="11" height="4.5"/>
    :half | :dotted_half => <rect class="half-rest" x="-5" y="-4.5" width="11" height="4.5"/>
    :quarter | :dotted_quarter => <path
      class="quarter-rest"
      d="M-2-12L4-5Q-2 0 4 6Q-3 4 0 12Q-8 2 1 3.5L-4-2.5Q2-6-2-12z"
    />
    :eighth => {
      <path class="curl eighth-rest" d="M-3-3Q1-1 4-6L0 8"/>
      <circle cx="-2" cy="-4.5" r="2.3"/>
    }
  }
}

// A note's head, with its dot and any ledger lines.
pub view Head(y: Int, length: Length) {
  for distance in 24..=y.abs() by 8 {
    <path class="ledger" d="M-8 {if y < 0 { -distance } else { distance }}h16"/>
  }
  <ellipse
    class.hollow={length.slots >= 4}
    rx="4.4"
    ry="2.9"
    transform="translate(0 {y}) rotate(-22)"
  />
  if length is :dotted_quarter | :dotted_half {
    <circle class="dot" cx="10" cy={if y % 8 == 0 { y - 4 } else { y }} r="1.6"/>
  }
}

// `beamed_y` is the height of the other note, if this is one of a pair of eighths. The first of
// the two draws their beam.
pub view Stem(y: Int, length: Length, beamed_y: Int?, draws_beam: Bool) {
  down = if y + (beamed_y else y) <= 0 { 1 } else { -1 }
  (x, tip) = (-4.4 * F64(down), y + 26 * down)

  if length != :whole { <path class="stem" d="M{x} {y + down}V{tip}"/> }
  if beamed_y is some(other) {
    if draws_beam {
      <path class="beam" d="M{x} {tip}l20 {other - y}v{-4 * down}l-20 {y - other}z"/>
    }
  } else if length == :eighth {
    <path
      class="flag"
      transform="translate({x} {tip}) scale(1 {-down})"
      d="M0 0C1 7 11 9 6 21C8 12 3 9 0 8z"
    />
  }
}
