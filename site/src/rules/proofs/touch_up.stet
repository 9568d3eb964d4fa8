// Why a leap is the only rule that a touch-up can break.
part of touch_up

// One or two notes on one pitch take up just the time of one or two others, within a bar.
spec fn can_replace(tune: Tune, index: Int, count: Int, made: [Note]) -> Bool {
  1 <= count <= 2
    and 1 <= made.size <= 2
    and 0 <= index <= tune.notes.size - count
    and made[0].start == tune.notes[index].start
    and made[made.size - 1].end() == tune.notes[index + count - 1].end()
    and made[0].start / slots_per_bar == (made[made.size - 1].end() - 1) / slots_per_bar
    and tune.limits.low <= made[0].pitch <= tune.limits.high
    and (if count == 2 { tune.notes[index].end() == tune.notes[index + 1].start })
    and (if made.size == 2 {
      made[0].end() == made[1].start and made[0].pitch == made[1].pitch
    })
}

spec fn is_replaced(before: [Note], index: Int, count: Int, made: [Note], after: [Note]) -> Bool {
  keeps_other_notes(before, count, after, made.size, index)
    and every i in 0..made.size { after[index + i] == made[i] }
}

proof fn replacement_fits(tune: Tune, index: Int, count: Int, made: [Note], notes: [Note]) {
  require can_replace(tune, index, count, made)
    and is_replaced(tune.notes, index, count, made, notes)
  claim fits_line(notes, tune.line)
  claim fills_line(notes, tune.line)
  claim stays_in_range(notes, tune.limits)
  claim contour.steps_follow(tune.line, notes, 1, index)
  claim contour.steps_follow(tune.line, notes, index + made.size + 1, notes.size)
}

proof fn row_has_room(limits: Limits, pitch: Pitch, level: Height) {
  require limits.low <= pitch <= limits.high and is_on_row(level, pitch, limits)
  claim pitch - limits.low <= level <= max_height - (limits.high - pitch)
}
