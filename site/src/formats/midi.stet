// A standard MIDI file, with the melody on its own track.
import ../rules/arrangement { Part, Playback, Tone, all_tones, pulses_per_slot }
import ../rules/line { slot_count }
import ../rules/pitch { midi_number }
import ../rules/song { Song }

const ticks_per_pulse = 16
const ticks_per_quarter = 2 * pulses_per_slot * ticks_per_pulse

const note_off = 0x80
const note_on = 0x90
const choose_program = 0xc0
const set_tempo: List<u8> = [0xff, 0x51, 3]
const end_of_track: List<u8> = [0xff, 0x2f, 0]

data Event { pulse: Int, message: List<u8> }

// A part's General MIDI program, and how hard it's played.
table sound_of(part: Part) -> (u8, u8) {
  :melody(:voice)     => (53, 100)
  :melody(:flute)     => (73, 100)
  :melody(:music_box) => (10, 100)
  :harp               => (46, 60)
  :strings            => (48, 40)
  :bass               => (32, 75)
}

pub fn encode(song: Song, playback: Playback) -> List<u8> {
  tones = all_tones(song, playback)
  var tracks: List<List<u8>> = [track([tempo_event(playback.tempo)])]
  for channel, part in [Part.melody(playback.instrument), Part.harp, Part.strings, Part.bass] {
    played = tones.filter(tone => tone.part == part)
    if not played.is_empty() { tracks.push(track(part_events(part, u8(channel), played))) }
  }

  var header = List<u8>()
  header.put_be16(1)  // The tracks play together.
  header.put_be16(u16(tracks.size))
  header.put_be16(ticks_per_quarter)
  chunk("MThd", header) + tracks.flat_map(body => chunk("MTrk", body))
}

fn tempo_event(tempo: Int) -> Event {
  microseconds = 60_000_000 / tempo
  Event { pulse: 0, message: set_tempo + [16, 8, 0].map(shift => u8.wrap(microseconds >> shift)) }
}

fn part_events(part: Part, channel: u8, tones: [Tone]) -> List<Event> {
  (program, velocity) = sound_of(part)
  var events: List<Event> = [Event { pulse: 0, message: [choose_program + channel, program] }]
  for tone in tones {
    number = u8(midi_number(tone.pitch))
    events.push(Event { pulse: tone.start, message: [note_on + channel, number, velocity] })
    events.push(Event { pulse: tone.start + tone.pulses, message: [note_off + channel, number, 0] })
  }

  // The sort is stable, so a repeated note is released before it's struck again.
  events.sorted_by(it => it.pulse)
}

// Each track lasts the full eight bars, so that the file loops in time.
fn track(events: [Event]) -> List<u8> {
  var body = List<u8>(), pulse = 0
  for next in events + [Event { pulse: slot_count * pulses_per_slot, message: end_of_track }] {
    body.extend(variable_length((next.pulse - pulse) * ticks_per_pulse) + next.message)
    pulse = next.pulse
  }

  body
}

// Seven bits to a byte, with the top bit set on all but the last.
fn variable_length(number: Int) -> List<u8> {
  var bytes: List<u8> = [u8(number % 128)]
  var rest = number / 128
  while rest > 0 {
    bytes.insert(0, u8(128 + rest % 128))
    rest /= 128
  }

  bytes
}

fn chunk(name: Str, body: [u8]) -> List<u8> {
  var bytes = List<u8>()
  bytes.extend(name)
  bytes.put_be32(u32(body.size))
  bytes + body
}

expect variable_length(127) == [0x7f] and variable_length(3072) == [0x98, 0x00]
