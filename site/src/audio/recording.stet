// Plays a song into a file, with the same synthesizer that the page is heard through.
import browser
import ../formats/wav
import ../rules/arrangement { Playback, all_tones, pulses_per_slot }
import ../rules/line { bar_count, slots_per_bar }
import ../rules/song { Song }
import ./synth

const sample_rate = 32_000
const ring_out_seconds = 1.5
const pulses_per_bar = slots_per_bar * pulses_per_slot

pub fn record(song: Song, playback: Playback) -> List<u8> {
  bar_length = sample_count(playback.seconds(pulses_per_bar))
  ring_length = sample_count(ring_out_seconds)
  tones = all_tones(song, playback)
  var mix = List.filled(bar_count * bar_length + ring_length, F32(0.0))

  // A browser works on a tone even while it's silent, so it's far quicker to go a bar at a time.
  for bar in 0..bar_count {
    context = OfflineAudioContext(1, bar_length + ring_length, sample_rate)
    output = synth.open_air(context)
    for tone in tones.filter(it => it.start / pulses_per_bar == bar) {
      start = playback.seconds(tone.start % pulses_per_bar)
      synth.play_tone(output, tone, start, playback.seconds(tone.pulses))
    }

    rendered = await context.start_rendering()
    for i, sample in rendered.get_channel_data(0).list() { mix[bar * bar_length + i] += sample }
  }

  wav.encode(mix, sample_rate)
}

fn sample_count(seconds: F64) -> Int {
  (seconds * F64(sample_rate)).round().to_int() else panic("a tune lasts under a minute")
}
