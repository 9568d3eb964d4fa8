import math { tau }
import ../state/open_stroke
import ../state/pen
import ../state/player
import ./course { Course }
import ./layout { middle_of, slot_width }

// Any higher, and its wing would be out of the picture.
const ceiling_y = 62.0

// Between flights it follows the pen, or waits on the first crest.
fn position_on(course: Course) -> F64 {
  if player.is_playing { return player.position }
  if pen.tool == :draw and open_stroke.working_slot is some(slot) { return F64(slot) }
  F64(course.first_crest())
}

pub view Glider(course: Course) {
  position = position_on(course)
  x = middle_of(0) + position * slot_width
  y = max(course.y_at(position), ceiling_y)

  // It looks a little way ahead and behind, and leans less than the line does, to fly smoothly.
  slope = (course.y_at(position + 0.75) - course.y_at(position - 0.75)) / (1.5 * slot_width)
  degrees = 0.45 * slope.atan() * 360.0 / tau

  <g id="glider" transform="translate({x.to_fixed(1)} {y.to_fixed(1)})">
    <g transform="rotate({degrees.to_fixed(1)}) translate(0 -4)">
      <g class.flying={player.is_playing}>
        <path class="slipstream" d="M-52-50h-44M-48-29h-60M-34-16h-34"/>
        <path class="far-wing" d="M38-40L-40-56Q-26-47-24-40z"/>
        <path class="stripe" d="M-6-49L-18-51.5L-12-40h12z"/>
        <path class="frame" d="M4-39L19-13L34-39M4-39L-3-20M19-13L-22-39"/>
        <path class="pilot" d="M-27-21Q-8-24 8-22Q11-16 4-15Q-12-15-27-19z"/>
        <path class="arm" d="M5-19L11-13.5L19-13"/>
        <circle class="helmet" cx="12" cy="-22" r="4.2"/>
        <path class="near-wing" d="M38-40H-24Q-27-33-42-28z"/>
        <path class="stripe" d="M0-40h-12L-20-31.3L-8-33.1z"/>
      </g>
    </g>
  </g>
}
