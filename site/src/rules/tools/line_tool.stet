// The tools that change the line. Each proposes a new one, and the notes are then refitted to it.
import ../line { Line, slot_count }
import ../song { Outcome, Song, keeps_pins }
import ../spread { spreads_from_line }
import ../stroke { Drag, Stroke, dragged, is_rising }
import ../tune { rising_stretch_never_falls }
import ./bend { bends, bent }
import ./draw { drawn_over, draws }
import ./erase { erased_from, erases }

pub type LineTool = draw | bend | erase

// What lifting the pen now would do.
pub fn LineTool.applied(self, stroke: Stroke, song: Song) -> Outcome {
  spec proposed = @line_for(stroke, song)
  claim (result is :done(_)) == song.has_tune_for(song.tune.limits, song.around_pins(proposed))
  claim if result is :done(after) { keeps_pins(song, after) }
  claim if result is :done(after) { spreads_from_line(song.tune, after.tune) }
  claim if result is :done(after) {
    after.style == song.style and after.tune.limits == song.tune.limits
  }

  // The new line is the tool's, except beneath a pin.
  claim if result is :done(after) {
    every slot in 0..slot_count {
      after.tune.line[slot]
        == if song.is_pinned_at(slot) { song.tune.line[slot] } else { proposed[slot] }
    }
  }

  // A bend that begins on any part of a pinned note changes nothing at all.
  claim if self == :bend and song.is_pinned_at(stroke.from.slot()) { result == :done(song) }

  song.redrawn(@line_for(stroke, song))
}

pub fn LineTool.line_for(self, stroke: Stroke, song: Song) -> Line {
  claim every slot in 0..slot_count {
    match self {
      :draw => draws(stroke, song.tune.line, slot, result[slot])
      :bend => bends(stroke, song.tune, slot, result[slot])
      :erase => erases(stroke, song.tune.line, slot, result[slot])
    }
  }

  match self {
    :draw => drawn_over(stroke, song.tune.line)
    :bend => bent(stroke, song.tune)
    :erase => erased_from(stroke, song.tune.line)
  }
}

// The slot whose note the tool is working on. A drawn line stops one short of the pen.
pub fn LineTool.working_slot(self, stroke: Stroke) -> Int {
  match self {
    :draw => stroke.to.slot() - (stroke.to.slot() - stroke.from.slot()).clamp(-1, 1)
    :bend => stroke.from.slot()
    :erase => stroke.to.slot()
  }
}

pub fn LineTool.pulls_on_pin(self, stroke: Stroke, song: Song) -> Bool {
  self == :bend and song.is_pinned_at(stroke.from.slot())
}

// If a drag rises, no note that begins along it is lower than an earlier one, unless a pin holds
// the old line between them.
pub proof fn rising_drag_never_falls(
  before: Song,
  drag: Drag,
  after: Song,
  earlier: Int,
  later: Int,
) {
  require is_rising(drag) and drag[0].slot() != drag[drag.size - 1].slot()
  require LineTool.draw.applied(dragged(drag), before) == :done(after)
  require 0 <= earlier <= later < after.tune.notes.size
  require every slot in after.tune.notes[earlier].start..=after.tune.notes[later].start {
    dragged(drag).sweeps(slot) and not before.is_pinned_at(slot)
  }

  claim after.tune.notes[earlier].pitch <= after.tune.notes[later].pitch

  stroke = dragged(drag)
  (from, to) = (after.tune.notes[earlier].start, after.tune.notes[later].start)
  prove after.tune.line[from] is not none and after.tune.line[to] is not none
  prove every slot in from..=to { draws(stroke, before.tune.line, slot, after.tune.line[slot]) }
  prove every slot in from..=to {
    after.tune.line[slot] == stroke.trail[slot] and slot != stroke.to.slot()
  }

  rising_stretch_never_falls(after.tune, earlier, later)
}
