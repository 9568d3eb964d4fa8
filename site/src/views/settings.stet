import widgets/range_slider { Range, Slider }
import ../rules/arrangement { Instrument, Playback, fastest_tempo, slowest_tempo }
import ../rules/limits { Leap, Limits, Voice }
import ../rules/pitch { highest_pitch, pitch_name }
import ../rules/rhythm { Pace }
import ../rules/style { Landscape, Style }
import ../state/notebook
import ../state/studio

pub view Settings() {
  <div class="settings">
    <StyleSettings style={notebook.current.style}/>
    <LimitSettings limits={notebook.current.tune.limits}/>
    <SoundSettings playback={notebook.playback}/>
  </div>
}

view StyleSettings(style: Style) {
  <section>
    <h2>"Landscape" <small>"Tap a hill's chord to change it or copy its bar"</small></h2>
    <div class="landscapes">
      for place in Landscape.all {
        <button
          class="plain postcard landscape-{place.name}"
          aria-label={place.label}
          aria-pressed={place == style.landscape}
          on.click={studio.set_landscape(place)}
        >
          <b>{place.label}</b><span>{place.mood}</span>
        </button>
      }
    </div>
    <div class="setting">
      <span>"Rhythm"</span>
      <div class="segmented" role="group" aria-label="Rhythm">
        for pace in Pace.all {
          <button aria-pressed={pace == style.pace} on.click={studio.set_pace(pace)}>
            {pace.label}
          </button>
        }
      </div>
    </div>
  </section>
}

view LimitSettings(limits: Limits) {
  fn choose_voice(name: Str) {
    voice = Voice.from_name(name) else return
    studio.set_limits(Limits { ..limits, low: voice.low, high: voice.high })
  }

  <section>
    <h2>"Singer" <small>"No note goes beyond these"</small></h2>
    <div class="pair">
      <label class="setting">
        "Voice"
        <select value={limits.voice()?.name else "custom"} on.change={choose_voice(value)}>
          for voice in Voice.all { <option value={voice.name}>{voice.label}</option> }
          <option value="custom" disabled>"Custom"</option>
        </select>
      </label>
      <label class="setting">
        "Leaps up to"
        <select value={limits.leap} on.change={studio.set_limits(Limits { ..limits, leap: value })}>
          for leap in Leap.all { <option value={leap.name}>{leap.label}</option> }
        </select>
      </label>
    </div>
    <RangeSetting limits={limits}/>
    <Switch
      label="Limit the leap back to the start too"
      is_on={limits.covers_repeat}
      on.flip={studio.set_limits(Limits { ..limits, covers_repeat: value })}
    />
  </section>
}

// The tune is refitted when a thumb is let go, so that one drag is one step to undo.
view RangeSetting(limits: Limits) {
  var thumbs = Range { low: limits.low, high: limits.high }

  fn show_actual() {
    actual = notebook.current.tune.limits
    @thumbs = Range { low: actual.low, high: actual.high }
  }

  fn apply() {
    studio.set_limits(Limits { ..limits, low: @thumbs.low, high: @thumbs.high })
    show_actual()
  }

  task follow_song {
    restart on limits

    show_actual()
  }

  <div class="setting">
    <span>"Range"</span>
    <Slider
      class="range"
      aria-label="Range"
      low_label="Lowest note"
      high_label="Highest note"
      max={highest_pitch}
      value={edit @thumbs}
      on.change={apply()}
    />
    <output id="range">"{pitch_name(@thumbs.low)}–{pitch_name(@thumbs.high)}"</output>
  </div>
}

view SoundSettings(playback: Playback) {
  <section>
    <h2>"Sound"</h2>
    <div class="setting">
      <div class="segmented" role="group" aria-label="Instrument">
        for instrument in Instrument.all {
          <button
            aria-pressed={instrument == playback.instrument}
            on.click={notebook.set_playback(Playback { ..playback, instrument })}
          >
            {instrument.label}
          </button>
        }
      </div>
    </div>
    <div class="setting">
      <span>"Tempo"</span>
      <input
        type="range"
        aria-label="Tempo"
        min={slowest_tempo}
        max={fastest_tempo}
        value={playback.tempo}
        on.input={notebook.set_playback(Playback { ..playback, tempo: value })}
      />
      <output id="tempo">"{playback.tempo} bpm"</output>
    </div>
    <Switch
      label="Play the chords"
      is_on={playback.has_chords}
      on.flip={notebook.set_playback(Playback { ..playback, has_chords: value })}
    />
  </section>
}

// Space usually plays the tune, but it's the only key that works a switch.
view Switch(label: Str, is_on: Bool, on.flip: Bool) {
  <label>
    <input
      type="checkbox"
      role="switch"
      checked={is_on}
      on.change={on.flip(checked)}
      on.keydown.space={event.stop_propagation()}
    />
    {label}
  </label>
}
