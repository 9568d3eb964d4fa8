// The songs that the tests of rules/ and formats/ start from, and a short way to read a line.
import ./limits { Leap, Limits }
import ./line { Line, empty_line }
import ./note { Note }
import ./song { Song }
import ./style { Style }
import ./tune { Tune }

const blank = Song.blank()

// What the page would compose for this line.
pub fn song_of(
  drawn: Line,
  within: Limits = blank.tune.limits,
  manner: Style = blank.style,
) -> Song {
  blank.with_limits(within).song()?.with_style(manner).redrawn(drawn).song()
    else panic("refused with nothing pinned")
}

// A song with just these notes, which have to keep the rules.
pub fn song_with(drawn: Line, notes: [Note], within: Limits = blank.tune.limits) -> Song {
  Song { ..blank, tune: Tune.checked(within, drawn, notes) else panic("not a tune") }
}

// The most work that a song can be: 64 eighths, over the widest range.
pub fn busiest_song(leap: Leap) -> Song {
  var drawn = empty_line
  for slot in 0..64 { drawn[slot] = slot * 389 % 1001 }
  song = song_of(drawn, within: Limits { low: 0, high: 28, leap })
  expect song.tune.notes.size == 64
  song
}

// The start of a line, with a dash for each breath.
pub fn first_heights(heights: Line) -> Text {
  heights[..7].map(it => it.map(n => "{n}") else "-").join(" ")
}
