// The part of the picture that's drawn on: the line, and the notes that it became.
import ../rules/limits { Limits }
import ../rules/line { bar_count, slots_per_bar }
import ../rules/note { Note }
import ../rules/pitch { letter, pitch_name }
import ../rules/song { Song }
import ../rules/style { Chords }
import ../state/chosen_note
import ../state/cursor
import ../state/held_note
import ../state/open_stroke
import ../state/pen
import ../state/player
import ./course { Course }
import ./glider { Glider }
import ./layout {
  left_of, left_of_bar, middle_of, place_under, scene_width, sky_height, y_of_height, y_of_pitch,
}

fn press(event: PointerEvent) {
  cursor.put_away()

  // On a Mac, a click with Control opens a menu, and its release is never heard.
  if event.button == 0 and not event.ctrl { pen.press(event.id, place_under(event)) }
}

pub view Sky(song: Song) {
  live course = Course(song.tune.line)

  <svg
    id="sky"
    class="tool-{pen.tool.name}"
    viewBox="0 0 {scene_width} {sky_height}"
    class.steered={cursor.is_wanted}
    role="application"
    aria-label="Sky. The arrows move the pen, and Enter puts it down or lifts it."
    tabindex="0"
    on.keydown={cursor.steer(event)}
    on.blur={cursor.leave()}
    on.pointerdown={press(event)}
    on.pointermove={pen.move(event.id, place_under(event))}
    on.pointerup={pen.lift(event.id)}
    on.pointercancel={pen.lose(event.id)}
  >
    <linearGradient id="sunbeam" x2="0" y2="1">
      <stop offset="0.012" stop-color="#ffd45e"/>
      <stop offset="0.012" stop-color="#fff3cf" stop-opacity="0.35"/>
      <stop offset="1" stop-color="#fff3cf" stop-opacity="0"/>
    </linearGradient>
    <Guides limits={song.tune.limits} chords={song.style.chords}/>
    for pin in song.pins() {
      <Band class="held" fill="url(#sunbeam)" from={pin.start} to={pin.end()}/>
    }
    if chosen_note.note is some(note) {
      <Band class="sweep" class.blocked={pen.is_blocked} from={note.start} to={note.end()}/>
    }
    if open_stroke.stroke is some(stroke) {
      <Band
        class="sweep"
        class.blocked={pen.is_blocked}
        from={stroke.first_slot()}
        to={stroke.last_slot() + 1}
      />
      if open_stroke.refused_line is some(line) {
        <path class="flight blocked" d={Course(line).path()}/>
      }
    } else if song.tune.notes.is_empty() {
      <Invitation/>
    }
    <path class="flight" d={@course.path()}/>
    <Glider course={@course}/>
    for note in song.tune.notes { <Bead note={note} limits={song.tune.limits}/> }
    if held_note.refused_note is some(note) { <RefusedNote note={note} limits={song.tune.limits}/> }
    <circle
      id="cursor"
      cx={middle_of(cursor.place.slot())}
      cy={y_of_height(cursor.place.altitude)}
      r="14"
    />
  </svg>
  <p id="whereabouts" class="sr-only" role="status">
    // A held note is read out below, and once is enough.
    if held_note.note is none {
      {whereabouts(song, cursor.place.slot(), pen.is_down)}
    } else {
      "Pen down."
    }
  </p>
  <p id="choice" class="sr-only" role="status">
    if held_note.refused_note is some(note) {
      "A move to {note.description()} would leap more than {song.tune.limits.leap.label}."
    } else if chosen_note.note is some(note) {
      "Chosen. {spoken_place(note.start)}: {spoken_note(note)}"
    }
  </p>
}

fn whereabouts(song: Song, slot: Int, is_pen_down: Bool) -> Text {
  found = song.tune.note_at(slot).map(spoken_note) else "rest"
  "Pen {if is_pen_down { "down" } else { "up" }}. {spoken_place(slot)}: {found}"
}

fn spoken_place(slot: Int) -> Text {
  "Bar {slot / slots_per_bar + 1}, beat {slot % slots_per_bar / 2 + 1}"
}

fn spoken_note(note: Note) -> Text {
  (if note.is_pinned { "pinned " } else { "" }) + note.description()
}

view Band(from: Int, to: Int, ...rect) {
  <rect x={left_of(from)} width={left_of(to) - left_of(from)} height={sky_height} .../>
}

view Invitation() {
  <g class="invitation">
    <text x="76" y="104">"Draw a flight across the sky"</text>
    <path d="M76 270C170 270 190 150 270 150S380 250 460 240S600 110 690 130"/>
  </g>
}

// The range's notes down the side, and dotted lanes above each hill where its chord's notes lie.
view Guides(limits: Limits, chords: Chords) {
  <g class="guides" aria-hidden="true">
    for bar in 0..=bar_count {
      <path class="bar-line" d="M{left_of_bar(bar)} 24V{sky_height}"/>
    }
    for pitch in limits.pitches() {
      y = y_of_pitch(pitch, limits)
      if limits.high - limits.low < 18 or (pitch - limits.low) % 2 == 0 {
        <text x="32" y={y}>{pitch_name(pitch)}</text>
      }
      for bar, chord in chords key bar {
        if chord.has(pitch) {
          <path class="lane" d="M{left_of_bar(bar) + 10.0} {y}H{left_of_bar(bar + 1) - 5.0}"/>
        }
      }
    }
  </g>
}

// A note's head is where it begins, and its tail shows how long it's held.
view Bead(note: Note, limits: Limits) {
  live is_sounding = player.sounding_slot is some(slot) and note.covers(slot)
  live is_chosen = chosen_note.note?.start == note.start

  <g
    class="bead"
    class.pinned={note.is_pinned}
    class.sounding={@is_sounding}
    class.chosen={@is_chosen}
    transform={placed(note, limits)}
  >
    <rect
      class="tail"
      y="-4.5"
      width={left_of(note.end()) - middle_of(note.start) - 2.0}
      height="9"
      rx="4.5"
    />
    if note.is_pinned {
      <path class="needle" d="M0 0L-7-19"/>
      <circle class="knob" cx="-7" cy="-19" r="4.5"/>
    }
    if @is_sounding { <circle class="ripple" r="10"/> }
    if @is_chosen { <circle class="halo" r="14"/> }
    <circle class="head" r="10"/>
    <text>{letter(note.pitch)}</text>
  </g>
}

// Where a move that would be refused has reached. It's struck out, as well as red.
view RefusedNote(note: Note, limits: Limits) {
  <g class="refused" transform={placed(note, limits)}>
    <circle r="11"/>
    <path d="M-5-5L5 5M5-5L-5 5"/>
  </g>
}

fn placed(note: Note, limits: Limits) -> Text {
  "translate({middle_of(note.start)} {y_of_pitch(note.pitch, limits).to_fixed(0)})"
}
