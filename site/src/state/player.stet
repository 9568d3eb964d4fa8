// Plays the loop. Tones are sent a moment before they're due, so an edit is heard almost at once.
import widgets/toasts
import ../audio/speaker { Speaker, now }
import ../rules/arrangement { Tone, pulses_per_slot, tones_at }
import ../rules/line { Slot, slot_count }
import ../rules/pitch { Pitch }
import ./notebook
import ./open_stroke
import ./pen

const lookahead_seconds = 0.2

// When one slot sounds.
data Cue { slot: Slot, start: F64, seconds: F64 }

pub var is_playing = false

// Where the glider is, in slots.
pub var position = 0.0

// A narrow picture follows the glider until someone works in it, so that their work stays in view.
pub var is_followed = true

var launch_slot: Slot = 0
var launch_count = 0
var cues: List<Cue> = []

pub live sounding_slot = if @is_playing { @position.floor().to_int() } else { none }

pub fn play_from(slot: Slot) {
  @is_playing = true
  @is_followed = true
  @position = F64(slot)
  @launch_slot = slot
  @launch_count += 1
  @cues = []
}

pub fn stop_following() { @is_followed = false }

pub fn toggle() {
  if not @is_playing { return play_from(0) }
  @is_playing = false
  @position = 0.0
  Speaker.hush()
}

task perform {
  run while @is_playing
  restart on @launch_count

  Speaker.hush()
  if await Speaker.wake() is :mute {
    toasts.show("This browser can't make sound, so the glider flies in silence.")
  }

  var slot = @launch_slot, due = now() + 0.06
  loop {
    // If the page was held up, it carries on from here, and doesn't play what it missed in a heap.
    due = max(due, now())
    while due < now() + lookahead_seconds {
      send(slot, due)
      due += notebook.playback.slot_seconds()
      slot = (slot + 1) % slot_count
    }

    await sleep(30ms)
  }
}

fn send(slot: Slot, start: F64) {
  playback = notebook.playback
  for tone in tones_at(pen.preview, playback, slot) {
    swing = playback.seconds(tone.start - slot * pulses_per_slot)
    Speaker.play(tone, start + swing, playback.seconds(tone.pulses))
  }

  @cues.retain(cue => cue.start > start - 2.0)
  @cues.push(Cue { slot, start, seconds: playback.slot_seconds() })
}

task fly {
  run while @is_playing

  loop {
    _ = await Window.next_frame()
    heard = now() - Speaker.delay()
    cue = @cues.last_where(it => it.start <= heard) else continue
    @position = F64(cue.slot) + min((heard - cue.start) / cue.seconds, 0.999)
  }
}

// The start and the pitch of the note that a stroke is working on.
live note_at_pen = if open_stroke.working_slot is some(slot) {
  pen.preview.tune.note_at(slot).map(note => (note.start, note.pitch))
} else {
  none
}

// While the loop is stopped, each note is sounded as the pen reaches it.
task audition {
  restart on @note_at_pen

  (_, pitch) = @note_at_pen else return
  await sound_briefly(pitch)
}

// A tap may be over before the speaker has woken, so this doesn't stop when the pen is lifted.
pub action sound_chosen(pitch: Pitch) {
  restart if running

  await sound_briefly(pitch)
}

fn sound_briefly(pitch: Pitch) {
  if @is_playing or await Speaker.wake() is not :ready { return }
  Speaker.hush()
  Speaker.play(
    Tone { part: :melody(notebook.playback.instrument), pitch, start: 0, pulses: 0 },
    now(),
    0.3,
  )
}
