import ../rules/flights { random_flight }
import ../rules/limits { Limits }
import ../rules/line { Line }
import ../rules/samples { song_of }
import ../rules/style { Style }

// A reader that's written from the MIDI standard, and panics at anything unexpected.
type Input { rest: [u8] }

data Played { start: Int, end: Int, number: Int }

data Track {
  notes: List<Played> = [],
  channel: Int? = none,
  program: Int? = none,
  microseconds: Int? = none,
  end: Int = 0,
}

fn Input.number(edit self, size: Int) -> Int {
  var total = 0
  for byte in @rest[..size] { total = 256 * total + Int(byte) }
  @rest = @rest[size..]
  total
}

fn Input.delay(edit self) -> Int {
  var total = 0
  loop {
    byte = @number(1)
    total = 128 * total + byte % 128
    if byte < 128 { return total }
  }
}

fn Input.track(edit self) -> Track {
  if @number(4) != 0x4d54726b { panic("not MTrk") }
  size = @number(4)
  var body = Input { rest: @rest[..size] }
  @rest = @rest[size..]
  var found = Track {}, held = Map<Int, Int>()
  loop {
    found.end += body.delay()
    status = body.number(1)
    if status == 0xff {
      match body.number(2) {
        0x5103 => found.microseconds = body.number(3)
        0x2f00 if body.rest.is_empty() and held.is_empty() => return found
        else => panic("a strange message, or a note that's never released")
      }

      continue
    }

    if found.channel is some(channel) and channel != status % 16 { panic("two channels") }
    found.channel = status % 16
    number = body.number(1)
    match status / 16 {
      0xc => found.program = number
      0x9 if 0 < body.number(1) < 128 and not held.has(number) => held[number] = found.end
      0x8 if body.number(1) < 128 => {
        start = held.swap_remove(number) else panic("released, but never struck")
        found.notes.push(Played { start, end: found.end, number })
      }
      else => panic("a strange message, or a note that's struck twice")
    }
  }
}

// The tracks of a format 1 file with 96 ticks to a quarter note.
fn tracks_of(file: [u8]) -> List<Track> {
  var input = Input { rest: file }
  if input.number(4) != 0x4d546864 or input.number(4) != 6 { panic("not MThd") }
  (format, count, ticks) = (input.number(2), input.number(2), input.number(2))
  var tracks = List<Track>()
  while not input.rest.is_empty() { tracks.push(input.track()) }
  if (format, count, ticks) != (1, tracks.size, 96) { panic("a wrong header") }
  tracks
}

// The MIDI numbers of the white keys, from C2 to C6.
const white_keys = List.filled_by(49, i => 36 + i).filter(it => it % 12 is not (1 | 3 | 6 | 8 | 10))

fn tick_of(slot: Int, is_swung: Bool) -> Int {
  96 * (slot / 2) + slot % 2 * if is_swung { 64 } else { 48 }
}

test "a MIDI file reads back as the tune, its chords and its tempo" (
  scribble: Line,
  seed: u64,
  within: Limits,
  manner: Style,
  playback: Playback,
) {
  set_time_limit(120s)
  drawn = each(scribble, random_flight(seed), [none; 64])
  made = song_of(drawn, within: within, manner: manner)
  tracks = tracks_of(encode(made, playback))
  expect tracks.all(it => it.end == 8 * 4 * 96)
  expect tracks[0].microseconds == 60_000_000 / playback.tempo and tracks[0].notes.is_empty()

  is_swung = manner.landscape == :canyon
  melody = made.tune.notes.map(it => Played {
    start: tick_of(it.start, is_swung),
    end: tick_of(it.end(), is_swung),
    number: white_keys[it.pitch],
  })

  // Each part has a channel of its own, and General MIDI's program for its instrument.
  var expected = List<(Int?, Int?, List<Played>)>()
  if not melody.is_empty() {
    expected.push((0, [53, 73, 10][Int(playback.instrument)], melody))
  }

  for (part, channel, program) in [(Part.harp, 1, 46), (Part.strings, 2, 48), (Part.bass, 3, 32)] {
    played = all_tones(made, playback).filter(it => it.part == part).map(it => Played {
      start: 16 * it.start,
      end: 16 * (it.start + it.pulses),
      number: white_keys[it.pitch],
    })

    if playback.has_chords { expected.push((channel, program, played)) }
  }

  expect tracks[1..].map(it => (it.channel, it.program, it.notes)) == expected

  // Whatever the figures are, every bar is accompanied, by its own chord and no other.
  for backing in tracks.filter(it => it.channel is some(1..=3)) {
    for bar, chord in manner.chords {
      in_bar = backing.notes.filter(it => it.start / 384 == bar)
      expect not in_bar.is_empty() and in_bar.all(it => it.end <= 384 * (bar + 1))
      expect in_bar.all(it => white_keys.find(it.number) is some(key) and chord.has(key))
    }
  }
}
