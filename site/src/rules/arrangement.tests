import ./flights { opening_song }
import ./style { Style }

test "the accompaniment plays only its bar's chord, and stops with the bar" {
  (landscape, harmony) = (Landscape.all[each(0..4)], Chord.all[each(0..6)])
  for place in 0..8 {
    for (_, key, slots) in accompaniment(landscape, harmony, place) {
      expect harmony.has(key) and place + slots <= 8
    }
  }
}

test "a pair of eighths is even, except in the canyon" {
  (landscape, timing) =
    each((Landscape.meadow, [(6, 3), (9, 3)]), (Landscape.canyon, [(6, 4), (10, 2)]))
  opening = opening_song()
  placed = Song { ..opening, style: Style { ..opening.style, landscape } }
  tones = [2, 3].flat_map(slot => tones_at(placed, Playback { has_chords: false }, slot))
  expect tones.map(it => (it.start, it.pulses)) == timing
}
