// A smooth curve through the line's heights. It never overshoots them, so the drawing rises just
// where the rules say that the line does.
import ../rules/line { Line, max_height, slot_count }
import ./layout { middle_of, slot_width, y_of_height }

// It carries on across the breaths and round the loop, so that the glider has a way to follow.
pub type Course { line: Line, ys: List<F64> }

pub fn Course.new(line: Line) -> Course {
  Course { line, ys: List.filled_by(slot_count, slot => y_of_height(bridged_height(line, slot))) }
}

fn bridged_height(line: Line, slot: Int) -> Int {
  if line[slot] is some(height) { return height }
  (some((behind, from)), some((ahead, to))) =
    (nearest(line, slot, -1), nearest(line, slot, 1)) else return max_height / 2

  from + (to - from) * behind / (behind + ahead)
}

// The distance to the nearest drawn slot in one direction, and its height.
fn nearest(line: Line, slot: Int, direction: Int) -> (Int, Int)? {
  for distance in 1..slot_count {
    if line[(slot + direction * distance).floor_mod(slot_count)] is some(height) {
      return (distance, height)
    }
  }

  none
}

fn Course.y(self, slot: Int) -> F64 { @ys[slot.floor_mod(slot_count)] }

// The harmonic mean of the slopes on either side is gentle enough to prevent an overshoot.
fn Course.slope(self, slot: Int) -> F64 {
  (before, after) = (@y(slot) - @y(slot - 1), @y(slot + 1) - @y(slot))
  if before * after <= 0.0 { 0.0 } else { 2.0 * before * after / (before + after) }
}

// The curve's y at a position in slots, where 0 is the middle of the first.
pub fn Course.y_at(self, position: F64) -> F64 {
  slot = position.floor().to_int() else panic("a position is a finite number")
  t = position - F64(slot)
  eased = @y(slot) + (@y(slot + 1) - @y(slot)) * t * t * (3.0 - 2.0 * t)
  eased + t * (1.0 - t) * (@slope(slot) * (1.0 - t) - @slope(slot + 1) * t)
}

// The highest slot near the start, clear of the names down the side.
pub fn Course.first_crest(self) -> Int {
  var crest = 3
  for slot in 4..14 {
    if @y(slot) < @y(crest) { crest = slot }
  }

  crest
}

// The drawn parts, as an SVG path.
pub fn Course.path(self) -> Text {
  var path = ""
  for slot in 0..slot_count {
    if @line[slot] is none { continue }
    here = point(middle_of(slot), @y(slot))
    if slot == 0 or @line[slot - 1] is none {
      path.add("M{here}h0")
    } else {
      path.add("C{@handle(slot - 1, 1.0)} {@handle(slot, -1.0)} {here}")
    }
  }

  path
}

fn Course.handle(self, slot: Int, side: F64) -> Text {
  point(middle_of(slot) + side * slot_width / 3.0, @y(slot) + side * @slope(slot) / 3.0)
}

fn point(x: F64, y: F64) -> Text { "{x.to_fixed(1)},{y.to_fixed(1)}" }

test "the curve meets each height, and only rises between two that rise" (drawn: Line) {
  course = Course(drawn)
  for slot in 1..slot_count {
    (some(from), some(to)) = (drawn[slot - 1], drawn[slot]) else continue
    ys = [1.0, 0.75, 0.5, 0.25, 0.0].map(back => course.y_at(F64(slot) - back))
    expect ys[0] == y_of_height(from) and ys[4] == y_of_height(to)
    for i in 1..5 { expect (ys[i] < ys[i - 1]) == (to > from) }
  }
}
