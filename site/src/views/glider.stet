import math { tau }
import ../state/player
import ./course { Course }
import ./layout { middle_of, slot_width }

pub view Glider(course: Course) {
  x = middle_of(0) + player.position * slot_width
  y = course.y_at(player.position)

  // It looks a little way ahead and behind, and leans less than the line does, to fly smoothly.
  slope =
    (course.y_at(player.position + 0.75) - course.y_at(player.position - 0.75)) / (1.5 * slot_width)
  degrees = 0.55 * slope.atan() * 360.0 / tau

  <g id="glider" transform="translate({x.to_fixed(1)} {y.to_fixed(1)})">
    <g transform="rotate({degrees.to_fixed(1)})">
      <g class="craft" class.flying={player.is_playing}>
        <path class="slipstream" d="M-46-43h-44M-36-27h-60M-28-14h-34"/>
        <path class="far-wing" d="M34-33L-38-47Q-22-39-20-33z"/>
        <path class="stripe" d="M-12-42L-24-44.3L-14-33h13z"/>
        <path class="frame" d="M2-32L13-11L30-32M2-32L-3-17"/>
        <path class="pilot" d="M-21-17Q-6-21 7-18.5Q9-14 4-13Q-10-13-21-15z"/>
        <path class="arm" d="M4-16L8-11.5L13-11"/>
        <circle class="helmet" cx="10" cy="-18" r="3.8"/>
        <path class="near-wing" d="M34-33L-20-33Q-22-27-33-21z"/>
        <path class="stripe" d="M-1-33h-13L-21-23.2L-9-25.3z"/>
      </g>
    </g>
  </g>
}
