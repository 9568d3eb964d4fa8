// Where time and pitch are in the picture. The scenery, the sky and the staff share one width, so
// a note is at the same place in each.
import ../rules/grip { highest_altitude, lowest_altitude }
import ../rules/limits { Limits }
import ../rules/line { max_height, slots_per_bar }
import ../rules/pitch { Pitch }
import ../rules/row { Row }
import ../rules/stroke { last_tick, ticks_per_slot }
import ../state/pen { Place }

pub const scene_width = 1360.0
pub const scene_height = 470.0
pub const sky_height = 364.0
pub const slot_width = 20.0
pub const bar_width = slot_width * F64(slots_per_bar)

const left_margin = 60.0
const highest_y = 48.0
const lowest_y = 338.0

pub fn left_of(slot: Int) -> F64 { left_margin + F64(slot) * slot_width }

pub fn middle_of(slot: Int) -> F64 { left_of(slot) + slot_width / 2.0 }

pub fn left_of_bar(bar: Int) -> F64 { left_of(bar * slots_per_bar) }

pub fn y_of_height(height: Int) -> F64 {
  lowest_y - (lowest_y - highest_y) * F64(height) / F64(max_height)
}

pub fn y_of_pitch(pitch: Pitch, limits: Limits) -> F64 {
  y_of_height(Row { limits, pitch }.height())
}

// A pointer that's dragged past either end of the tune stays there.
pub fn place_under(event: PointerEvent) -> Place {
  scale = scene_width / event.width
  slots = (event.x * scale - left_margin) / slot_width
  share = (lowest_y - event.y * scale) / (lowest_y - highest_y)
  Place {
    tick: (slots * F64(ticks_per_slot)).round().to_int_clamped(0, last_tick),
    altitude: (share * F64(max_height)).round().to_int_clamped(lowest_altitude, highest_altitude),
  }
}

// For placing a button over the picture.
pub fn percent_across(x: F64) -> F64 { 100.0 * x / scene_width }
