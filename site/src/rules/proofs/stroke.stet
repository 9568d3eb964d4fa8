// Why a rising drag leaves a rising trail, whichever way it's drawn.
part of stroke

// The places that the pointer was seen at, from the press to the lift.
pub type Drag = List<Point> where it.size > 0

// The pen heads one way, and never dips as its path is read from left to right.
pub spec fn is_rising(drag: Drag) -> Bool { climbs(drag, true) or climbs(drag, false) }

spec fn climbs(drag: Drag, is_rightward: Bool) -> Bool {
  every i in 1..drag.size { is_uphill(drag[i - 1], drag[i], is_rightward) }
}

spec fn is_uphill(from: Point, to: Point, is_rightward: Bool) -> Bool {
  (left, right) = if is_rightward { (from, to) } else { (to, from) }
  left.tick <= right.tick and left.height <= right.height
}

// The calls that the page makes as a pointer is pressed and moved.
pub fn dragged(drag: Drag) -> Stroke {
  claim result.from == drag[0] and result.to == drag[drag.size - 1]
  claim every is_rightward: Bool {
    if climbs(drag, is_rightward) { has_climbed(result, is_rightward) }
  }

  var stroke = Stroke(drag[0])
  for i in 1..drag.size {
    invariant stroke.from == drag[0] and stroke.to == drag[i - 1]
    invariant every is_rightward: Bool {
      if climbs(drag, is_rightward) { has_climbed(stroke, is_rightward) }
    }

    spec before = stroke
    stroke.move_to(drag[i])
    prove every is_rightward: Bool {
      if climbs(drag, is_rightward) { has_climbed(stroke, is_rightward) }
    } by {
      keeps_climbing(before, stroke, is_rightward)
    }
  }

  stroke
}

// Whether the pen has set this slot's height, by coming down in it or passing its middle.
spec fn has_marked(stroke: Stroke, slot: Slot) -> Bool {
  slot == stroke.from.slot() or passes(stroke.from, stroke.to, middle_tick(slot))
}

spec fn has_climbed(stroke: Stroke, is_rightward: Bool) -> Bool {
  is_uphill(stroke.from, stroke.to, is_rightward)
    and (every slot in 0..slot_count {
      if has_marked(stroke, slot) {
        if is_rightward {
          stroke.trail[slot] <= stroke.to.height
        } else {
          stroke.trail[slot] >= stroke.to.height
        }
      }
    })
    and every right in 0..slot_count {
      every left in 0..right {
        if has_marked(stroke, left) and has_marked(stroke, right) {
          stroke.trail[left] <= stroke.trail[right]
        }
      }
    }
}

proof fn keeps_climbing(before: Stroke, after: Stroke, is_rightward: Bool) {
  require has_climbed(before, is_rightward) and is_uphill(before.to, after.to, is_rightward)
  require after.from == before.from and has_moved(before, after)
  claim has_climbed(after, is_rightward)

  (from, to) = (before.to, after.to)
  prove every slot in 0..slot_count {
    if passes(from, to, middle_tick(slot)) {
      min(from.height, to.height) <= after.trail[slot] <= max(from.height, to.height)
    }
  }

  prove every right in 0..slot_count {
    every left in 0..right {
      if passes(from, to, middle_tick(left)) and passes(from, to, middle_tick(right)) {
        after.trail[left] <= after.trail[right]
      }
    }
  } by {
    way_rises(
      from,
      to,
      is_rightward,
      middle_tick(left),
      after.trail[left],
      middle_tick(right),
      after.trail[right],
    )
  }
}

proof fn way_rises(
  from: Point,
  to: Point,
  is_rightward: Bool,
  left: Int,
  low: Int,
  right: Int,
  high: Int,
) {
  require is_uphill(from, to, is_rightward) and left <= right
  require is_on_way(from, to, left, low) and is_on_way(from, to, right, high)
  claim low <= high
}
