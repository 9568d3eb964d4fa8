// The tune as sheet music, with each note directly beneath its place in the sky.
import ../rules/line { Bar, bar_count, slots_per_bar }
import ../rules/pitch { middle_c }
import ../rules/score { Symbol, write_bar }
import ../rules/tune { Tune }
import ../state/player
import ./glyphs { Clef, ClefSign, Head, Rest, Stem }
import ./layout { bar_width, left_of_bar, middle_of, percent_across, scene_width }

pub view Staff(tune: Tune) {
  clef = if tune.limits.low + tune.limits.high >= 2 * middle_c { Clef.treble } else { Clef.bass }
  top = min(clef.y_of(tune.limits.high) - 18, -40)
  bottom = max(clef.y_of(tune.limits.low) + 14, 40)

  <div class="staff">
    <svg viewBox="0 {top} {scene_width} {bottom - top}" aria-hidden="true">
      for y in -16..=16 by 8 { <path class="rule" d="M12 {y}H{left_of_bar(bar_count)}"/> }
      <g transform="translate(27)"><ClefSign clef={clef}/></g>
      <text x="45" y="-1">"4"</text>
      <text x="45" y="15">"4"</text>
      for bar in 0..bar_count {
        <Measure symbols={write_bar(tune, bar)} clef={clef}/>
        <path class="rule" d="M{left_of_bar(bar + 1)}-16v32"/>
      }
      <rect x={left_of_bar(bar_count) + 3.0} y="-16.5" width="3.5" height="33"/>
    </svg>
    for bar in 0..bar_count { <BarButton bar={bar} symbols={write_bar(tune, bar)}/> }
  </div>
}

view Measure(symbols: [Symbol], clef: Clef) {
  for symbol in symbols {
    <g
      class="symbol"
      class.current={player.sounding_slot is some(slot) and symbol.note?.covers(slot) == true}
      transform="translate({middle_of(symbol.start)})"
    >
      if symbol.note is some(note) {
        <Head y={clef.y_of(note.pitch)} length={note.length}/>
        <Stem
          y={clef.y_of(note.pitch)}
          length={note.length}
          beamed_y={beamed_pitch(symbol, symbols).map(other => clef.y_of(other))}
          draws_beam={symbol.start % 2 == 0}
        />
      } else {
        <Rest length={symbol.length}/>
      }
    </g>
  }
}

// Two eighth notes that share a beat share a beam.
fn beamed_pitch(symbol: Symbol, symbols: [Symbol]) -> Int? {
  other = try symbols.first_where(it => it.start / 2 == symbol.start / 2 and it != symbol)
  if symbol.length == :eighth and other.length == :eighth { other.note?.pitch } else { none }
}

// It lies over its bar, and also reads the bar out to someone who can't see it.
view BarButton(bar: Bar, symbols: [Symbol]) {
  <button
    class="plain"
    style.left="{percent_across(left_of_bar(bar))}%"
    style.width="{percent_across(bar_width)}%"
    aria-label="Play from bar {bar + 1}: {symbols.map(describe).join(", ")}"
    data-tip="Play from bar {bar + 1}"
    on.click={player.play_from(bar * slots_per_bar)}
  ></button>
}

fn describe(symbol: Symbol) -> Text { symbol.note?.description() else "{symbol.length.label} rest" }
