// Ready-made flights.
import ./line { Height, Line, Slot, empty_line }
import ./song { Song }

// The places that one phrase passes through, from left to right.
type Waypoints = List<(Slot, Height)>

const opening_phrases: List<Waypoints> = [
  [(0, 200), (2, 335), (4, 560), (6, 650), (8, 540), (10, 390), (12, 275), (14, 255)],
  [(16, 360), (18, 630), (20, 850), (22, 745), (24, 620), (26, 525), (28, 620), (30, 645)],
  [(32, 540), (34, 810), (36, 975), (38, 925), (40, 820), (42, 715), (44, 640), (46, 620)],
  [(48, 730), (50, 660), (52, 530), (54, 310), (56, 170), (58, 170), (61, 170)],
]

// What a first visit shows.
pub fn opening_song() -> Song {
  Song.blank().redrawn(line_through(opening_phrases)) else panic("only a pin can refuse a line")
}

fn line_through(phrases: [Waypoints]) -> Line {
  var line = empty_line
  for phrase in phrases {
    for i in 1..phrase.size {
      ((start, from), (end, to)) = (phrase[i - 1], phrase[i])
      for slot in start..=end {
        line[slot] = from + (to - from) * (slot - start) / (end - start)
      }
    }
  }

  rounded(line)
}

// Takes the points off the corners, as a hand would.
fn rounded(line: Line) -> Line {
  var smooth = line
  for slot in 1..line.size - 1 {
    (some(before), some(here), some(after)) =
      (line[slot - 1], line[slot], line[slot + 1]) else continue
    smooth[slot] = (before + 2 * here + after) / 4
  }

  smooth
}
