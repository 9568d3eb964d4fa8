// How far a change reaches. It spreads from note to note, and stops at the first one that stays.
import ./line { Line, slot_count, slots_per_bar }
import ./tune { Tune }

// That holds for every stretch that takes in all of the line's changes, however tightly.
pub spec fn spreads_from_line(before: Tune, after: Tune) -> Bool {
  every from in 0..slot_count {
    every to in from + 1..=slot_count {
      if differs_only_in(from, to, before.line, after.line) {
        spreads_from(from, to, before, after)
      }
    }
  }
}

pub spec fn differs_only_in(from: Int, to: Int, before: Line, after: Line) -> Bool {
  every slot in 0..slot_count { from <= slot < to or after[slot] == before[slot] }
}

// A note outside the stretch has changed only if all the notes on its way to the stretch have too.
// That way may lead round the loop, while the leap back to the start is limited.
pub spec fn spreads_from(from: Int, to: Int, before: Tune, after: Tune) -> Bool {
  every note in before.notes {
    if after.notes.has(note) {
      true
    } else if to <= note.start {
      none_stay(to, note.start, before, after)
        or (are_ends_neighbors(after)
          and none_stay(0, from, before, after)
          and none_stay(note.end(), slot_count, before, after))
    } else if note.end() <= from {
      none_stay(note.end(), from, before, after)
        or (are_ends_neighbors(after)
          and none_stay(to, slot_count, before, after)
          and none_stay(0, note.start, before, after))
    }
  }
}

spec fn none_stay(from: Int, to: Int, before: Tune, after: Tune) -> Bool {
  every note in before.notes {
    if from <= note.start and note.end() <= to { not after.notes.has(note) }
  }
}

spec fn are_ends_neighbors(tune: Tune) -> Bool {
  tune.limits.covers_repeat
    and (any note in tune.notes { note.start < slots_per_bar })
    and (any note in tune.notes { note.end() > slot_count - slots_per_bar })
}
