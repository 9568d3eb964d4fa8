// A piece as a short text, for links and for the browser's storage. It's a row of numbers with two
// digits each. A choice is written as its position in its table, so add new rows only at the end.
import ../rules/arrangement { Instrument, Playback, Tempo }
import ../rules/chord { Chord }
import ../rules/limits { Leap, Limits }
import ../rules/line { Height, Line, Slot, empty_line, max_height }
import ../rules/note { Length, Note }
import ../rules/pitch { Pitch }
import ../rules/rhythm { Pace }
import ../rules/song { Song }
import ../rules/style { Landscape, Style }
import ../rules/tune { Tune }
import ../rules/variation { Variation }

part proofs/code

const version = 1
const digits = "0123456789abcdefghijklmnopqrstuv"
const pen_lifted = max_height + 1

pub data Piece { song: Song, playback: Playback }

// The page keeps its own tune in this form, so every change goes out and comes back this way.
pub proof fn reads_back(piece: Piece) { claim decode(encode(piece)) == piece }

pub fn encode(piece: Piece) -> Text { spelled(numbers_for(piece)) }

fn numbers_for(piece: Piece) -> List<Int> {
  claim says(result, piece)
  claim every number in result { 0 <= number < 32 * 32 }

  (style, tune, playback) = (piece.song.style, piece.song.tune, piece.playback)
  limits = tune.limits
  var numbers: List<Int> = [version]
  numbers.extend([playback.tempo, Int(playback.instrument), bit(playback.has_chords)])
  numbers.extend([Int(style.landscape), Int(style.pace), style.variation])
  numbers.extend(style.chords.map(chord => Int(chord)))
  numbers.extend([limits.low, limits.high, Int(limits.leap), bit(limits.covers_repeat)])
  for height in tune.line { numbers.push(height else pen_lifted) }
  spec head = numbers
  prove says_head(head, piece)
  for at, note in tune.notes {
    invariant numbers.size == head_size + 4 * at and numbers[..head_size] == head
    invariant every i in 0..at { says_note(numbers, head_size + 4 * i, tune.notes[i]) }

    numbers.extend([note.start, Int(note.length), note.pitch, bit(note.is_pinned)])
  }

  numbers
}

fn spelled(numbers: [Int]) -> Text {
  proved require every number in numbers { 0 <= number < 32 * 32 }
  claim spells(result.bytes, numbers)

  var text = ""
  for number in numbers {
    text.push(digits[number / 32])
    text.push(digits[number % 32])
  }

  text
}

fn numbers_in(text: [u8]) -> List<Int>? {
  claim every numbers: List<Int> {
    if spells(text, numbers) { result == numbers }
  }

  if text.size % 2 == 1 { return none }
  var found = List<Int>()
  for at in 0..text.size / 2 {
    invariant every numbers: List<Int> {
      if spells(text, numbers) { found == numbers[..at] }
    }

    found.push(32 * (try digit_value(text[2 * at])) + (try digit_value(text[2 * at + 1])))
  }

  found
}

fn digit_value(digit: u8) -> Int? {
  claim every value in 0..32 {
    if digit == digits[value] { result == value }
  }

  digits.bytes.find(digit)
}

fn bit(is_set: Bool) -> Int {
  if is_set { 1 } else { 0 }
}

// Returns none if the text is damaged, or its notes break a rule.
pub fn decode(text: Str) -> Piece? { piece_in(try numbers_in(text.bytes)) }

fn piece_in(numbers: [Int]) -> Piece? {
  claim every piece: Piece {
    if says(numbers, piece) { result == piece }
  }

  var reader = Reader { rest: numbers }
  if reader.number() != version { return none }
  playback = try reader.playback()
  style = try reader.style()
  limits = try reader.limits()
  line = try reader.line()
  var notes = List<Note>()
  while not reader.rest.is_empty() {
    invariant head_size + 4 * notes.size <= numbers.size
      and reader.rest == numbers[head_size + 4 * notes.size..]
    invariant every piece: Piece {
      if says(numbers, piece) {
        notes.size <= piece.song.tune.notes.size and notes == piece.song.tune.notes[..notes.size]
      }
    }

    notes.push(try reader.note())
  }

  tune = Tune.checked(limits, line, notes)
    else try Tune.checked(limits, without_held_turns(line, notes), notes)
  Piece { song: Song { tune, style }, playback }
}

// An older link or saved tune may hold a note through a dip or a crest, and then step against the
// line. Leveling that turn lets it keep every note.
fn without_held_turns(drawn: Line, notes: [Note]) -> Line {
  var line = drawn
  for i in 1..notes.size {
    (held, next) = (notes[i - 1], notes[i])
    if held.end() != next.start { continue }
    level = drawn[next.start] else continue
    for slot in held.start + 1..next.start {
      height = drawn[slot] else continue
      if next.pitch < held.pitch { line[slot] = max(height, level) }
      if next.pitch > held.pitch { line[slot] = min(height, level) }
    }
  }

  line
}

type Reader { rest: [Int] }

fn Reader.number(edit self) -> Int? {
  next = try @rest.first()
  @rest = @rest[1..]
  next
}

fn Reader.one_of<T: Copy>(edit self, options: [T]) -> T? { options.get(try @number()) }

fn Reader.playback(edit self) -> Playback? {
  claim if result is not none { (old @rest).size >= 3 and @rest == (old @rest)[3..] }
  claim every it: Playback {
    if says_playback(old @rest, 0, it) { result == it }
  }

  Playback {
    tempo: try Tempo.of(try @number()),
    instrument: try @one_of(Instrument.all),
    has_chords: try @one_of([false, true]),
  }
}

fn Reader.style(edit self) -> Style? {
  claim if result is not none { (old @rest).size >= 11 and @rest == (old @rest)[11..] }
  claim every it: Style {
    if says_style(old @rest, 0, it) { result == it }
  }

  landscape = try @one_of(Landscape.all)
  pace = try @one_of(Pace.all)
  variation = try Variation.of(try @number())
  var chords = landscape.chords
  for bar in 0..chords.size {
    invariant (old @rest).size >= 3 + bar and @rest == (old @rest)[3 + bar..]
    invariant every i in 0..bar { Int(chords[i]) == (old @rest)[3 + i] }

    chords[bar] = try @one_of(Chord.all)
  }

  Style { landscape, chords, pace, variation }
}

fn Reader.limits(edit self) -> Limits? {
  claim if result is not none { (old @rest).size >= 4 and @rest == (old @rest)[4..] }
  claim every it: Limits {
    if says_limits(old @rest, 0, it) { result == it }
  }

  low = try Pitch.of(try @number())
  high = try Pitch.of(try @number())
  if low > high { return none }
  Limits { low, high, leap: try @one_of(Leap.all), covers_repeat: try @one_of([false, true]) }
}

fn Reader.line(edit self) -> Line? {
  claim if result is not none { (old @rest).size >= 64 and @rest == (old @rest)[64..] }
  claim every it: Line {
    if says_line(old @rest, 0, it) { result == it }
  }

  var line = empty_line
  for slot in 0..line.size {
    invariant (old @rest).size >= slot and @rest == (old @rest)[slot..]
    invariant every i in 0..slot { (line[i] else pen_lifted) == (old @rest)[i] }

    number = try @number()
    if number != pen_lifted { line[slot] = try Height.of(number) }
  }

  line
}

fn Reader.note(edit self) -> Note? {
  claim if result is not none { (old @rest).size >= 4 and @rest == (old @rest)[4..] }
  claim every it: Note {
    if says_note(old @rest, 0, it) { result == it }
  }

  Note {
    start: try Slot.of(try @number()),
    length: try @one_of(Length.all),
    pitch: try Pitch.of(try @number()),
    is_pinned: try @one_of([false, true]),
  }
}
