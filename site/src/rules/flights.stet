// Ready-made flights.
import random
import ./line { Height, Line, Slot, empty_line, max_height }
import ./song { Song }

// The places that one phrase passes through, from left to right.
type Waypoints = List<(Slot, Height)>

const opening_phrases: List<Waypoints> = [
  [(0, 200), (2, 335), (4, 560), (6, 650), (8, 540), (10, 390), (12, 275), (14, 255)],
  [(16, 360), (18, 630), (20, 850), (22, 745), (24, 620), (26, 525), (28, 620), (30, 645)],
  [(32, 540), (34, 810), (36, 975), (38, 925), (40, 820), (42, 715), (44, 640), (46, 620)],
  [(48, 730), (50, 660), (52, 530), (54, 310), (56, 170), (58, 170), (61, 170)],
]

// What a first visit shows.
pub fn opening_song() -> Song {
  Song.blank().redrawn(line_through(opening_phrases)).song()
    else panic("only a pin can refuse a line")
}

fn line_through(phrases: [Waypoints]) -> Line {
  var line = empty_line
  for phrase in phrases {
    for i in 1..phrase.size {
      ((start, from), (end, to)) = (phrase[i - 1], phrase[i])
      for slot in start..=end {
        line[slot] = from + (to - from) * (slot - start) / (end - start)
      }
    }
  }

  rounded(line)
}

// Takes the points off the corners, as a hand would.
fn rounded(line: Line) -> Line {
  var smooth = line
  for slot in 1..line.size - 1 {
    (some(before), some(here), some(after)) =
      (line[slot - 1], line[slot], line[slot + 1]) else continue
    smooth[slot] = (before + 2 * here + after) / 4
  }

  smooth
}

// Four phrases in the form of many folk songs: the third repeats the first, and the last comes
// down to land.
pub fn random_flight(seed: u64) -> Line {
  var dice = random.new(seed)
  var shapes = List<List<Int>>(), height = 200 + dice.below(300)
  for _ in 0..3 {
    var shape = List<Int>()
    for _ in 0..5 {
      shape.push(height)
      swoop = 90 + dice.below(200)
      height += if dice.below(max_height) > height { swoop } else { -swoop }
      height = height.clamp(50, 950)
    }

    shapes.push(shape)
  }

  landing = List.filled_by(5, i => (shapes[2][i] * (5 - i) + 150 * i) / 5)
  form = [shapes[0], shapes[1], shapes[0], landing]
  line_through(List.filled_by(4, i => two_bar_phrase(16 * i, form[i])))
}

// The last height is held, for a long note to end on.
fn two_bar_phrase(start: Int, heights: [Int]) -> Waypoints {
  offsets = [0, 4, 6, 8, 12, 14]
  List.filled_by(offsets.size, i => (Slot(start + offsets[i]), Height(heights[min(i, 4)])))
}

test "a random flight fills all eight bars, in four phrases" (seed: u64) {
  flight = random_flight(seed)
  for slot, height in flight { expect (height is none) == (slot % 16 == 15) }
}
