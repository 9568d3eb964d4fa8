// One press and drag of the pen, and what it does to a song.
import ./line { Height, Line, Slot, slot_count }
import ./note { Note }
import ./song { Song, keeps_pins }
import ./spread { spreads_from_line }
import ./tools/bend { bends, bent }
import ./tools/draw { drawn_over, draws }
import ./tools/erase { erased_from, erases }
import ./tune { rising_stretch_never_falls }

part proofs/stroke

pub const ticks_per_slot = 100
pub const last_tick = slot_count * ticks_per_slot - 1

pub type Tick = Int where 0 <= it <= last_tick
pub data Point { tick: Tick, height: Height }

pub fn Point.slot(self) -> Slot { @tick / ticks_per_slot }

pub fn middle_tick(slot: Slot) -> Tick { slot * ticks_per_slot + ticks_per_slot / 2 }

expect middle_tick(0) == 50 and middle_tick(63) == 6350

pub type LineTool = draw | bend | pin | erase

// Note makes no stroke. It takes hold of one note, as a Grip.
pub table Tool | label: Str | line_tool: LineTool? {
  draw         | "Draw"     | :draw
  bend         | "Bend"     | :bend
  pin          | "Pin"      | :pin
  erase        | "Erase"    | :erase
  note         | "Note"     | none
}

pub type Stroke {
  tool: LineTool,
  pub readonly from: Point,
  pub readonly to: Point,
  // The pen's height when it last passed the middle of each slot.
  pub readonly trail: [Height; slot_count],
}

pub fn Stroke.new(tool: LineTool, from: Point) -> Stroke {
  claim result.tool == tool and result.from == from and result.to == from
  claim every height in result.trail { height == from.height }

  Stroke { tool, from, to: from, trail: [from.height; slot_count] }
}

// A quick hand skips slots between two events, so those are filled in along a straight line.
pub fn Stroke.move_to(edit self, next: Point) {
  claim @to == next and @from == old @from and @tool == old @tool
  claim has_moved(old self, self)

  (left, right) = if @to.tick < next.tick { (@to, next) } else { (next, @to) }
  for slot in left.slot()..=right.slot() {
    (along, across) = (middle_tick(slot) - left.tick, right.tick - left.tick)
    if across > 0 and 0 <= along <= across {
      @trail[slot] = left.height + (right.height - left.height) * along / across
    }
  }

  if next.tick == middle_tick(next.slot()) { @trail[next.slot()] = next.height }
  @to = next
}

// Each slot whose middle the pen passes takes the pen's height there, and the others keep theirs.
spec fn has_moved(before: Stroke, after: Stroke) -> Bool {
  every slot in 0..slot_count {
    if passes(before.to, after.to, middle_tick(slot)) {
      is_on_way(before.to, after.to, middle_tick(slot), after.trail[slot])
    } else {
      after.trail[slot] == before.trail[slot]
    }
  }
}

spec fn passes(from: Point, to: Point, tick: Int) -> Bool {
  min(from.tick, to.tick) <= tick <= max(from.tick, to.tick)
}

// Whether this is the height at `tick` of a straight move, rounded toward the height of its left
// end.
spec fn is_on_way(from: Point, to: Point, tick: Int, height: Int) -> Bool {
  if from.tick == to.tick { return height == to.height }
  (left, right) = if from.tick < to.tick { (from, to) } else { (to, from) }
  across = right.tick - left.tick
  exact = (right.height - left.height) * (tick - left.tick)
  rounded = (height - left.height) * across
  if left.height <= right.height {
    0 <= exact - rounded < across
  } else {
    0 <= rounded - exact < across
  }
}

// A stroke covers the slots from its start to the pen, so doubling back takes back what was drawn.
pub fn Stroke.first_slot(self) -> Slot { min(@from.slot(), @to.slot()) }
pub fn Stroke.last_slot(self) -> Slot { max(@from.slot(), @to.slot()) }

// The slot whose note the pen is working on. A drawn line stops one short of the pen.
pub fn Stroke.working_slot(self) -> Int {
  match @tool {
    :draw => @to.slot() - (@to.slot() - @from.slot()).clamp(-1, 1)
    :bend => @from.slot()
    :pin | :erase => @to.slot()
  }
}

pub fn Stroke.pulls_on_pin(self, song: Song) -> Bool {
  @tool == :bend and song.is_pinned_at(@from.slot())
}

// The song as it would be if the pen were lifted now, or none if its pins don't allow that.
pub fn Stroke.applied_to(self, song: Song) -> Song? {
  claim if @tool != :pin and result is some(after) { keeps_pins(song, after) }
  claim if @tool != :pin and result is some(after) { spreads_from_line(song.tune, after.tune) }
  claim if result is some(after) {
    after.style == song.style and after.tune.limits == song.tune.limits
  }

  // A bend that begins on any part of a pinned note changes nothing at all.
  claim if @tool == :bend and song.is_pinned_at(@from.slot()) { result == song }

  // The new line is the tool's, except beneath a pin.
  claim if result is some(after) {
    every slot in 0..slot_count {
      after.tune.line[slot]
        == if song.is_pinned_at(slot) { song.tune.line[slot] } else { @line_for(song)[slot] }
    }
  }

  claim if @tool == :pin {
    result is some(after) and @has_swept_pins(song, after)
  } else {
    (result is not none) == song.has_tune_for(song.tune.limits, song.around_pins(@line_for(song)))
  }

  if @tool == :pin { @swept_pins(song) } else { song.redrawn(@line_for(song)) }
}

fn Stroke.swept_pins(self, song: Song) -> Song {
  claim @has_swept_pins(song, result)

  met = song.tune.notes.filter(note => note.start <= @last_slot() and @first_slot() < note.end())
  first = (if @from.tick <= @to.tick { met.first() } else { met.last() }) else return song
  song.with_pins(@first_slot(), @last_slot(), not first.is_pinned)
}

pub fn Stroke.line_for(self, song: Song) -> Line {
  claim every slot in 0..slot_count {
    match @tool {
      :draw => draws(self, song.tune.line, slot, result[slot])
      :bend => bends(self, song.tune, slot, result[slot])
      :erase => erases(self, song.tune.line, slot, result[slot])
      :pin => result[slot] == song.tune.line[slot]
    }
  }

  match @tool {
    :draw => drawn_over(self, song.tune.line)
    :bend => bent(self, song.tune)
    :erase => erased_from(self, song.tune.line)
    :pin => song.tune.line
  }
}

pub spec fn Stroke.sweeps(self, slot: Slot) -> Bool {
  (start, end) = (@from.tick / ticks_per_slot, @to.tick / ticks_per_slot)
  start <= slot <= end or end <= slot <= start
}

// If the first note that Pin meets is pinned it frees, and otherwise it pins. If it meets none, it
// does nothing.
spec fn Stroke.has_swept_pins(self, before: Song, after: Song) -> Bool {
  notes = before.tune.notes
  (after == before or any note in notes { @meets(note) }) and every note in notes {
    if @meets(note) and every other in notes { not (@meets(other) and @is_sooner(other, note)) } {
      after == before.with_pins(@first_slot(), @last_slot(), not note.is_pinned)
    }
  }
}

spec fn Stroke.meets(self, note: Note) -> Bool {
  claim result == (note.start <= @last_slot() and @first_slot() < note.end())

  prove @sweeps(max(note.start, @first_slot())) or note.start > @last_slot()

  any slot in 0..slot_count { @sweeps(slot) and note.covers(slot) }
}

spec fn Stroke.is_sooner(self, note: Note, other: Note) -> Bool {
  if @from.tick <= @to.tick { note.start < other.start } else { note.start > other.start }
}
