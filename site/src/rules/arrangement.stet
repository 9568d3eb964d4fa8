// What's heard when a song is played: its melody, and an accompaniment that suits the landscape.
import ./chord { Chord }
import ./line { Slot, slot_count, slots_per_bar }
import ./note { Note }
import ./pitch { Pitch }
import ./song { Song }
import ./style { Landscape }

pub const slowest_tempo = 60
pub const fastest_tempo = 160

// In quarter notes a minute.
pub type Tempo = Int where slowest_tempo <= it <= fastest_tempo

pub table Instrument | label: Str {
  voice              | "La la"
  flute              | "Flute"
  music_box          | "Music box"
}

pub data Playback { tempo: Tempo = 104, instrument: Instrument = :voice, has_chords: Bool = true }

pub fn Playback.slot_seconds(self) -> F64 { 30.0 / F64(@tempo) }

// Tones are timed in thirds of a slot, so that an off-beat can be swung.
pub const pulses_per_slot = 3

pub fn Playback.seconds(self, pulses: Int) -> F64 {
  @slot_seconds() * F64(pulses) / F64(pulses_per_slot)
}

pub type Part = melody(Instrument) | harp | strings | bass
pub data Tone { part: Part, pitch: Pitch, start: Int, pulses: Int }

// One bar for the harp and one for the bass, with a character for each slot. A digit is that many
// keys above the chord's root, and a dash holds the note.
table figures(landscape: Landscape) -> (Str, Str) {
  :meadow => ("0479479-", "0---4---")
  :canyon => ("--47--94", "0-2-4-2-")
  :moor   => ("0--4--7-", "0-----4-")
  :peaks  => ("04797474", "0-------")
}

spec fn is_melody(tone: Tone) -> Bool { tone.part is :melody(_) }

// A note as it should sound. In the canyon, whatever falls between two beats comes a pulse late.
spec fn sung(note: Note, song: Song, playback: Playback) -> Tone {
  is_swung = song.style.landscape == :canyon
  start = 3 * note.start + if is_swung and note.start % 2 == 1 { 1 } else { 0 }
  end = 3 * note.end() + if is_swung and note.end() % 2 == 1 { 1 } else { 0 }
  Tone { part: :melody(playback.instrument), pitch: note.pitch, start, pulses: end - start }
}

// The tones that begin in one slot.
pub fn tones_at(song: Song, playback: Playback, slot: Slot) -> List<Tone> {
  // The melody has one tone if a note begins here, and otherwise none.
  claim every note in song.tune.notes {
    if note.start == slot { result.filter(is_melody) == [sung(note, song, playback)] }
  }

  claim song.tune.notes.any(note => note.start == slot) or result.filter(is_melody).is_empty()
  claim playback.has_chords or result.all(is_melody)

  landscape = song.style.landscape
  var entries = List<(Part, Pitch, Int)>()
  if song.tune.note_at(slot) is some(note) and note.start == slot {
    entries.push((:melody(playback.instrument), note.pitch, note.length.slots))
  }

  if playback.has_chords {
    entries.extend(
      accompaniment(landscape, song.style.chords[slot / slots_per_bar], slot % slots_per_bar)
    )
  }

  start = pulse_of(slot, landscape)
  entries.map(((part, pitch, slots)) => Tone {
    part,
    pitch,
    start,
    pulses: pulse_of(slot + slots, landscape) - start,
  })
}

// Each part that enters at this place in a bar, with its pitch and its length in slots.
fn accompaniment(landscape: Landscape, chord: Chord, place: Int) -> List<(Part, Pitch, Int)> {
  claim every entry in result { entry.0 is not :melody(_) }

  var entries = List<(Part, Pitch, Int)>()
  (harp, bass) = figures(landscape)
  for (part, figure, root) in [
    (Part.harp, harp, 7 + chord.root),
    (Part.bass, bass, Int(chord.root)),
  ] {
    keys = figure[place].to_digit(10) else continue
    rest_of_bar = figure[place + 1..].bytes
    entries.push(
      (part, root + keys, 1 + (rest_of_bar.find_where(it => it != '-') else rest_of_bar.size))
    )
  }

  // Keeping every chord in one octave lets the strings move by small steps.
  for pitch in 8..15 {
    if place == 0 and chord.has(pitch) { entries.push((:strings, pitch, slots_per_bar)) }
  }

  entries
}

fn pulse_of(slot: Int, landscape: Landscape) -> Int {
  slot * pulses_per_slot + if landscape == :canyon { slot % 2 } else { 0 }
}

pub fn all_tones(song: Song, playback: Playback) -> List<Tone> {
  // The melody is just the tune's notes, in order, each once, at its pitch, place and length.
  claim result.filter(is_melody) == song.tune.notes.map(note => sung(note, song, playback))
  claim playback.has_chords or result.all(is_melody)

  var tones = List<Tone>()
  spec notes = song.tune.notes
  spec var done = 0
  for slot in 0..slot_count {
    invariant every i in 0..notes.size { (i < done) == (notes[i].start < slot) }
    invariant tones.filter(is_melody) == notes[..done].map(note => sung(note, song, playback))

    tones.extend(tones_at(song, playback, slot))
    spec done += if done < notes.size and notes[done].start == slot { 1 } else { 0 }
  }

  tones
}
