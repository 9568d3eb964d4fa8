// A piece as a short text, for links and for the browser's storage. It's a row of numbers with two
// digits each. A choice is written as its position in its table, so add new rows only at the end.
import ../rules/arrangement { Instrument, Playback, Tempo }
import ../rules/chord { Chord }
import ../rules/limits { Leap, Limits }
import ../rules/line { Height, Line, Slot, empty_line, max_height }
import ../rules/note { Length, Note }
import ../rules/pitch { Pitch }
import ../rules/rhythm { Pace }
import ../rules/song { Song }
import ../rules/style { Landscape, Style }
import ../rules/tune { Tune }
import ../rules/variation { Variation }

const version = 1
const digits = "0123456789abcdefghijklmnopqrstuv"
const pen_lifted = max_height + 1

pub data Piece { song: Song, playback: Playback }

pub fn encode(piece: Piece) -> Text {
  (style, tune, playback) = (piece.song.style, piece.song.tune, piece.playback)
  limits = tune.limits
  var numbers: List<Int> = [version]
  numbers.extend([playback.tempo, Int(playback.instrument), bit(playback.has_chords)])
  numbers.extend([Int(style.landscape), Int(style.pace), style.variation])
  numbers.extend(style.chords.map(chord => Int(chord)))
  numbers.extend([limits.low, limits.high, Int(limits.leap), bit(limits.covers_repeat)])
  for height in tune.line { numbers.push(height else pen_lifted) }
  for note in tune.notes {
    numbers.extend([note.start, Int(note.length), note.pitch, bit(note.is_pinned)])
  }

  numbers.map(number => "{Char(digits[number / 32])}{Char(digits[number % 32])}").join("")
}

fn bit(is_set: Bool) -> Int {
  if is_set { 1 } else { 0 }
}

// Returns none if the text is damaged, or its notes break a rule.
pub fn decode(text: Str) -> Piece? {
  var reader = Reader { rest: text.bytes }
  if reader.number() != version { return none }
  playback = try reader.playback()
  style = try reader.style()
  limits = try reader.limits()
  line = try reader.line()
  var notes = List<Note>()
  while not reader.rest.is_empty() { notes.push(try reader.note()) }
  Piece { song: Song { tune: try Tune.checked(limits, line, notes), style }, playback }
}

type Reader { rest: [u8] }

fn Reader.number(edit self) -> Int? {
  [high, low, ..] = @rest else return none
  @rest = @rest[2..]
  32 * (try digits.bytes.find(high)) + (try digits.bytes.find(low))
}

fn Reader.one_of<T: Copy>(edit self, options: [T]) -> T? { options.get(try @number()) }

fn Reader.playback(edit self) -> Playback? {
  Playback {
    tempo: try Tempo.of(try @number()),
    instrument: try @one_of(Instrument.all),
    has_chords: try @one_of([false, true]),
  }
}

fn Reader.style(edit self) -> Style? {
  landscape = try @one_of(Landscape.all)
  pace = try @one_of(Pace.all)
  variation = try Variation.of(try @number())
  var chords = landscape.chords
  for edit chord in chords { chord = try @one_of(Chord.all) }
  Style { landscape, chords, pace, variation }
}

fn Reader.limits(edit self) -> Limits? {
  low = try Pitch.of(try @number())
  high = try Pitch.of(try @number())
  if low > high { return none }
  Limits { low, high, leap: try @one_of(Leap.all), covers_repeat: try @one_of([false, true]) }
}

fn Reader.line(edit self) -> Line? {
  var line = empty_line
  for edit height in line {
    number = try @number()
    if number != pen_lifted { height = try Height.of(number) }
  }

  line
}

fn Reader.note(edit self) -> Note? {
  Note {
    start: try Slot.of(try @number()),
    length: try @one_of(Length.all),
    pitch: try Pitch.of(try @number()),
    is_pinned: try @one_of([false, true]),
  }
}
