// One press and drag of the pen. What that does to a song is up to the tools, in tools/.
import ./line { Height, Slot, slot_count }

part proofs/stroke

pub const ticks_per_slot = 100
pub const last_tick = slot_count * ticks_per_slot - 1

pub type Tick = Int where 0 <= it <= last_tick
pub data Point { tick: Tick, height: Height }

pub fn Point.slot(self) -> Slot { @tick / ticks_per_slot }

pub fn middle_tick(slot: Slot) -> Tick { slot * ticks_per_slot + ticks_per_slot / 2 }

expect middle_tick(0) == 50 and middle_tick(63) == 6350

pub type Stroke {
  pub readonly from: Point,
  pub readonly to: Point,
  // The pen's height when it last passed the middle of each slot.
  pub readonly trail: [Height; slot_count],
}

pub fn Stroke.new(from: Point) -> Stroke {
  claim result.from == from and result.to == from
  claim every height in result.trail { height == from.height }

  Stroke { from, to: from, trail: [from.height; slot_count] }
}

// A quick hand skips slots between two events, so those are filled in along a straight line.
pub fn Stroke.move_to(edit self, next: Point) {
  claim @to == next and @from == old @from
  claim has_moved(old self, self)

  (left, right) = if @to.tick < next.tick { (@to, next) } else { (next, @to) }
  for slot in left.slot()..=right.slot() {
    (along, across) = (middle_tick(slot) - left.tick, right.tick - left.tick)
    if across > 0 and 0 <= along <= across {
      @trail[slot] = left.height + (right.height - left.height) * along / across
    }
  }

  if next.tick == middle_tick(next.slot()) { @trail[next.slot()] = next.height }
  @to = next
}

// Each slot whose middle the pen passes takes the pen's height there, and the others keep theirs.
spec fn has_moved(before: Stroke, after: Stroke) -> Bool {
  every slot in 0..slot_count {
    if passes(before.to, after.to, middle_tick(slot)) {
      is_on_way(before.to, after.to, middle_tick(slot), after.trail[slot])
    } else {
      after.trail[slot] == before.trail[slot]
    }
  }
}

spec fn passes(from: Point, to: Point, tick: Int) -> Bool {
  min(from.tick, to.tick) <= tick <= max(from.tick, to.tick)
}

// Whether this is the height at `tick` of a straight move, rounded toward the height of its left
// end.
spec fn is_on_way(from: Point, to: Point, tick: Int, height: Int) -> Bool {
  if from.tick == to.tick { return height == to.height }
  (left, right) = if from.tick < to.tick { (from, to) } else { (to, from) }
  across = right.tick - left.tick
  exact = (right.height - left.height) * (tick - left.tick)
  rounded = (height - left.height) * across
  if left.height <= right.height {
    0 <= exact - rounded < across
  } else {
    0 <= rounded - exact < across
  }
}

// A stroke covers the slots from its start to the pen, so doubling back takes back what was drawn.
pub fn Stroke.first_slot(self) -> Slot { min(@from.slot(), @to.slot()) }
pub fn Stroke.last_slot(self) -> Slot { max(@from.slot(), @to.slot()) }

pub spec fn Stroke.sweeps(self, slot: Slot) -> Bool {
  (start, end) = (@from.tick / ticks_per_slot, @to.tick / ticks_per_slot)
  start <= slot <= end or end <= slot <= start
}
